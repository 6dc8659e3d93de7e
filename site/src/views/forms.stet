// The dialogs that add, change and remove a department, a team or a period.
import widgets/dialog
import widgets/toasts
import ../rules/books { Books }
import ../rules/edits {
  DepartmentDraft, TeamDraft, with_department, with_period, with_team, without_party,
  without_period,
}
import ../rules/entries { Refusal }
import ../rules/year { Year }
import ../showing
import ../state
import ./parts { AskBeforeLeaving }

// A position of none stands for a new one. A department's or a team's form has one period's
// figures, so neither can be opened under "All periods".
pub type Form =
  | department(period: Size, position: Size?)
  | team(period: Size, position: Size?)
  | period(position: Size?)

// A form goes by the books as they were when it opened.
data Editing { form: Form, books: Books }

var editing: Editing? = none
var problem = ""

pub fn open_form(form: Form) {
  @editing = Editing { form, books: state.books }
  @problem = ""
}

pub fn edit_party(period: Size, party: Size) {
  count = state.roster.departments.size
  open_form(if party < count { :department(period, party) } else { :team(period, party - count) })
}

// A long form may have been scrolled away from its reason, even if that's the same as last time.
action refuse(reason: Text) {
  restart if running

  @problem = reason
  await next_draw()
  Window.scroll_into_view("form-problem")
}

// Makes the form's change and closes it, or else leaves it open with the reason.
fn finish(change: fn(Year) -> Year fails Refusal) -> ignorable Bool {
  books = @editing?.books else return false
  if books != state.books {
    refuse("The figures were changed in another tab. Cancel, and open this again.")
    return false
  }

  changed = change(state.current) catch refusal {
    refuse(refusal.reason)
    return false
  }

  if not state.adopt(changed) { return false }
  @editing = none
  true
}

const removed = "Removed. Undo brings it back."

fn remove(party: Size) {
  if finish(year => without_party(year, party)) { toasts.show(removed) }
}

// The period then shows, so that the next figures that are entered are its own.
fn save_period(position: Size?, name: Str) {
  if finish(year => with_period(year, position, name)) {
    showing.choose(position else state.books.periods.size - 1)
  }
}

fn remove_period(position: Size) {
  if finish(year => without_period(year, position)) {
    showing.choose(none)
    toasts.show(removed)
  }
}

pub view OpenForm() {
  Editing { form, books } = @editing else return

  match form {
    :department(period, at) => <DepartmentForm books={books} period={period} position={at}/>
    :team(period, at) => <TeamForm books={books} period={period} position={at}/>
    :period(at) => <PeriodForm books={books} position={at}/>
  }
}

view DepartmentForm(books: Books, period: Size, position: Size?) {
  var draft = DepartmentDraft(books.periods[period].company, position)

  company = books.periods[period].company

  <FormDialog
    noun="department"
    position={position}
    on.remove={remove(value)}
    on.save={finish(year => with_department(year, period, @draft))}
  >
    <PeriodNote books={books} period={period} is_new={position is none}/>
    <NameField value={edit @draft.name}/>
    <div class="fields">
      <label>
        "Own cost in dollars"
        <input inputmode="decimal" placeholder="0.00" value={edit @draft.cost}/>
      </label>
      <label>"Usage is counted in" <input dir="auto" value={edit @draft.measure}/></label>
    </div>
    <fieldset class="fields">
      <legend>"How much of its work goes to each user"</legend>
      for user in 0..company.party_count() {
        if position == user { continue }
        <UsageField label={company.shown_name(user)} value={edit @draft.usage[user]}/>
      }
    </fieldset>
  </FormDialog>
}

view TeamForm(books: Books, period: Size, position: Size?) {
  var draft = TeamDraft(books.periods[period].company, position)

  company = books.periods[period].company

  <FormDialog
    noun="selling team"
    position={position}
    on.remove={remove(company.party_of_team(value))}
    on.save={finish(year => with_team(year, period, @draft))}
  >
    <PeriodNote books={books} period={period} is_new={position is none}/>
    <NameField value={edit @draft.name}/>
    if not company.departments.is_empty() {
      <fieldset class="fields">
        <legend>"How much it uses of each department"</legend>
        for at, department in company.departments key at {
          label = "{company.shown_name(at)} ({department.shown_measure()})"
          <UsageField label={label} value={edit @draft.usage[at]}/>
        }
      </fieldset>
    }
  </FormDialog>
}

view PeriodForm(books: Books, position: Size?) {
  var name: Text = position.map(at => Text(books.periods[at].name)) else ""

  <FormDialog
    noun="period"
    position={position}
    can_remove={books.has_several()}
    on.remove={remove_period(value)}
    on.save={save_period(position, @name)}
  >
    <NameField value={edit @name}/>
    if position is none {
      last = books.periods[books.periods.size - 1].shown_name()
      <p class="muted period-note">"It goes at the end, with a copy of the figures for {last}."</p>
    } else if not books.has_several() {
      <p class="muted">"It's the only period, so it can't be removed."</p>
    }
  </FormDialog>
}

// These pass `value` on to their inputs. An `edit` parameter would add 2 KB to the first download.
view NameField(...input) {
  <label>"Name" <input autofocus autocomplete="off" dir="auto" .../></label>
}

view UsageField(label: Str, ...input) {
  <label>{label} <input inputmode="decimal" placeholder="0" .../></label>
}

view PeriodNote(books: Books, period: Size, is_new: Bool) {
  if not books.has_several() { return }

  <p class="muted period-note">
    "These figures are for {books.periods[period].shown_name()}. "
    if is_new {
      "It starts at zero in the other periods."
    } else {
      "Any other change affects every period."
    }
  </p>
}

// It's an AlertDialog so that a stray click outside doesn't lose what's been typed.
view FormDialog(
  noun: Str,
  position: Size?,
  can_remove: Bool = true,
  on.remove: Size,
  on.save,
  children: view(),
) {
  var has_typing = false

  title = if position is none { "New {noun}" } else { "Edit {noun}" }

  if @has_typing { <AskBeforeLeaving/> }
  <dialog.AlertDialog aria-label={title} on.close={@editing = none}>
    <form on.input={@has_typing = true} on.submit={on.save()}>
      <h2>{title}</h2>
      // At the foot of the form, a notice could cover this.
      if not @problem.is_empty() {
        <p id="form-problem" class="alert danger" role="alert">{@problem}</p>
      }
      children()
      <footer>
        if can_remove and position is some(existing) {
          <button type="button" class="ghost danger remove" on.click={on.remove(existing)}>
            "Remove"
          </button>
        }
        <button type="button" on.click={@editing = none}>"Cancel"</button>
        <button class="primary">"Save"</button>
      </footer>
    </form>
  </dialog.AlertDialog>
}
