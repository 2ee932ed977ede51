// What the name finder knows about English. These lists only decide what's asked about. A listed
// name is withheld whether or not it's in one.

fn word_set(text: Str) -> Set<Text> { Set.of(text.words().list().map(word => "{word}")) }

pub const calendar_words = word_set("""
  january february march april may june july august september october november december
  monday tuesday wednesday thursday friday saturday sunday
  """)

// Names that could just as well begin a sentence as an ordinary word.
pub const everyday_names = word_set("""
  an art baker banks bell bill black bob boss brown buck carter chase chief chip chuck clay cliff
  cook crane dawn day do drew dusty field flash frank grace grant gray green guy hall hammer he hill
  hope jack king lane little long major mark mason mat max miles minor nick page park pat porter
  price ray red rich rob rod rose rusty sandy short skip slim so stone sue tank tiny van wall ward
  white will wood young
  """)

// Words too common to be a misspelled name, or the name of someone who isn't listed.
pub const common_words = word_set("""
  a about after all also an and another any are around as at be because before both but by can
  did during each earlier every everyone first for from had has he her here him his how i if in
  it its just later many may meanwhile more most much my next no nobody none not nothing now on once
  one only or other our out several she since so some someone soon that the their them then there
  these they this those three to two until was we were what when where which while who why will with
  you
  """)

// More common words, each of which could pass for a name with an "s" added.
const common_words_in_s = word_set("""
  across always boss bus does gas goes hers is less loss mass ms mrs news ours pass plus theirs thus
  unless us yes yours
  """)

pub fn is_common_with_s(name: Str) -> Bool {
  common_words.has("{name}s") or common_words_in_s.has("{name}s")
}

// Each row has the forms of one name that can't all be guessed from their spelling.
const familiar_forms = """
  alexander alexandra sandy sasha
  andrew andy drew
  anthony tony
  charles charlie chuck
  david dave
  edward ed eddie ted
  elizabeth beth betty liz
  francisco paco pancho
  henry hank harry
  james jim jimmy
  john jack
  jose pepe
  joseph joe joey
  katherine catherine kate katie kathy cathy
  margaret maggie meg peggy
  michael mike mick
  nicholas nick
  rebecca becky
  richard rick dick
  robert bob bobby
  stephen steven steve
  susan sue susie
  thomas tomas tom tommy
  william bill billy liam
  """.lines()
  .map(row => word_set(row))

pub fn are_forms_of_one_name(one: Str, other: Str) -> Bool {
  familiar_forms.any(forms => forms.has(one) and forms.has(other))
}
