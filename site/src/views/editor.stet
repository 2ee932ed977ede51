// One report, as a row of steps beside a running summary. Every change is saved as it's made.
import icons { Icon }
import widgets/tabs
import ../cabinet
import ../in_force
import ../rules/omissions { omissions_of }
import ../rules/passages { open_question_count, passages_of }
import ../rules/report { Report }
import ../rules/steps { Step }
import ./copies_step { CopiesStep }
import ./damage_step { DamageStep }
import ./events_step { EventsStep }
import ./follow_up_step { FollowUpStep }
import ./incident_step { IncidentStep }
import ./move_offer { MoveOffer }
import ./names_step { NamesStep }
import ./notices_step { NoticesStep }
import ./people_step { PeopleStep }
import ./summary { Gist, Summary }

pub view Editor(id: Text, saved: Report) {
  var report = saved
  var step = Step.incident
  live passages = passages_of(@report)
  live open_questions = open_question_count(@passages)

  task save_changes {
    restart on @report

    cabinet.save(id, @report)
  }

  task follow_other_tabs {
    restart on cabinet.outside_changes

    @report = cabinet.reports.get(id) else return
  }

  fn go_to(next: Step) {
    @step = next
    Window.scroll("html", 0, 0)
    Window.focus("step-heading")
  }

  <header>
    <a class="back" href="/"><Icon name={icons.arrow_left}/>"All reports"</a>
    <h1>{@report.heading()}</h1>
    <Gist report={@report}/>
  </header>
  if not @report.policy.is_same_as(in_force.current) {
    <MoveOffer report={edit @report} current={in_force.current}/>
  }
  <div class="steps">
    <tabs.Tabs
      id="steps"
      aria-label="Steps"
      items={Step.all}
      selected={@step}
      on.select={@step = value}
    >
      view label(item) {
        <span>{item.label}</span>
        if item == :names and @open_questions > 0 {
          <b class="count">"{@open_questions}"</b><small class="sr-only">" to check"</small>
        }
      }
    </tabs.Tabs>
  </div>
  <div class="workspace">
    <tabs.Panel id="steps" class="panel step">
      <hgroup>
        <h2 id="step-heading" tabindex="-1">{@step.question}</h2>
        <p>{@step.advice()}</p>
      </hgroup>
      match @step {
        :incident => <IncidentStep report={edit @report}/>
        :people => <PeopleStep report={edit @report}/>
        :events => <EventsStep report={edit @report}/>
        :damage => <DamageStep report={edit @report}/>
        :follow_up => <FollowUpStep report={edit @report}/>
        :names => <NamesStep report={edit @report} passages={@passages}/>
        :notices => <NoticesStep report={edit @report} on.set_time={go_to(:incident)}/>
        :copies => <CopiesStep report={@report}/>
      }
      if Step.all.get(Int(@step) + 1) is some(next) {
        <footer>
          <button class="primary" on.click={go_to(next)}>
            "Next: {next.label}"<Icon name={icons.arrow_right}/>
          </button>
        </footer>
      }
    </tabs.Panel>
    <Summary report={@report} omissions={omissions_of(@report, @passages)} on.go={go_to(value)}/>
  </div>
}
