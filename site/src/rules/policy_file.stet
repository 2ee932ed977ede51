// The file in which a policy goes from one browser to another.
import json { Json }
import ./policy { Policy, Terms }
import ./vetting { Refusal, accept }

pub const file_name = "incident-policy.json"

type FileKind = workplace_incident_policy

data PolicyFile { kind: FileKind, policy: Terms }
PolicyFile is Json { is_saved = true }

pub fn file_text(policy: Policy) -> Text {
  json.pretty(json.encode(PolicyFile { kind: :workplace_incident_policy, policy: policy.terms }))
}

// The policy that's returned hasn't been saved yet. A name that isn't known is refused, since it
// may be a rule that would otherwise be dropped.
pub fn read_policy(contents: [u8]) -> Policy {
  file = json.decode_strict<PolicyFile>(contents) catch _ {
    fail Refusal {
      problems: [
        "It's damaged, or isn't a policy. Choose a file that was downloaded from this sheet.",
      ],
    }
  }

  accept(file.policy, none)
}
