// The dialogs that add, change and remove a department or a team.
import widgets/dialog
import widgets/toasts
import ../rules/company { Company }
import ../rules/edits { DepartmentDraft, TeamDraft, with_department, with_team, without_party }
import ../rules/entries { Refusal }
import ../rules/year { Year }
import ../state
import ./parts { AskBeforeLeaving }

// A position of none stands for a new one.
pub type Form = department(Size?) | team(Size?)

// A form goes by the company as it was when the form opened.
var opened: (Form, Company)? = none
var problem = ""

pub fn open_form(form: Form) {
  @opened = (form, state.roster)
  @problem = ""
}

pub fn edit_party(party: Size) {
  count = state.roster.departments.size
  open_form(if party < count { :department(party) } else { :team(party - count) })
}

// Makes the form's change and closes it, or else leaves it open with the reason.
fn finish(change: fn(Year) -> Year fails Refusal) -> ignorable Bool {
  (_, company) = @opened else return false
  if company != state.roster {
    @problem = "The figures were changed in another tab. Cancel, and open this again."
    return false
  }

  changed = change(state.current) catch refusal {
    @problem = refusal.reason
    return false
  }

  if not state.adopt(changed) { return false }
  @opened = none
  true
}

fn remove(party: Size) {
  if finish(year => without_party(year, party)) { toasts.show("Removed. Undo brings it back.") }
}

pub view OpenForm() {
  match @opened {
    some((:department(position), company)) => <DepartmentForm
      company={company}
      position={position}
    />
    some((:team(position), company)) => <TeamForm company={company} position={position}/>
    none => {}
  }
}

view DepartmentForm(company: Company, position: Size?) {
  var draft = DepartmentDraft(company, position)

  <FormDialog
    noun="department"
    party={position}
    on.save={finish(year => with_department(year, 0, @draft))}
  >
    <label>"Name" <input autofocus autocomplete="off" value={edit @draft.name}/></label>
    <div class="fields">
      <label>
        "Own cost in dollars"
        <input inputmode="decimal" placeholder="0.00" value={edit @draft.cost}/>
      </label>
      <label>"Usage is counted in" <input value={edit @draft.measure}/></label>
    </div>
    <fieldset class="fields">
      <legend>"How much of its work goes to each user"</legend>
      for user, name in company.names() key user {
        if position == user { continue }
        <label>
          {name} <input inputmode="decimal" placeholder="0" value={edit @draft.usage[user]}/>
        </label>
      }
    </fieldset>
  </FormDialog>
}

view TeamForm(company: Company, position: Size?) {
  var draft = TeamDraft(company, position)

  <FormDialog
    noun="selling team"
    party={position.map(team => company.team_parties()[team])}
    on.save={finish(year => with_team(year, 0, @draft))}
  >
    <label>"Name" <input autofocus autocomplete="off" value={edit @draft.name}/></label>
    if not company.departments.is_empty() {
      <fieldset class="fields">
        <legend>"How much it uses of each department"</legend>
        for at, department in company.departments key at {
          <label>
            "{department.name} ({department.measure})"
            <input inputmode="decimal" placeholder="0" value={edit @draft.usage[at]}/>
          </label>
        }
      </fieldset>
    }
  </FormDialog>
}

// It's an AlertDialog so that a stray click outside doesn't lose what's been typed.
view FormDialog(noun: Str, party: Size?, on.save, children: view()) {
  var has_typing = false

  title = if party is none { "New {noun}" } else { "Edit {noun}" }

  if @has_typing { <AskBeforeLeaving/> }
  <dialog.AlertDialog aria-label={title} on.close={@opened = none}>
    <form on.input={@has_typing = true} on.submit={on.save()}>
      <h2>{title}</h2>
      children()
      if not @problem.is_empty() { <p class="alert danger" role="alert">{@problem}</p> }
      <footer>
        if party is some(existing) {
          <button type="button" class="ghost danger remove" on.click={remove(existing)}>
            "Remove"
          </button>
        }
        <button type="button" on.click={@opened = none}>"Cancel"</button>
        <button class="primary">"Save"</button>
      </footer>
    </form>
  </dialog.AlertDialog>
}
