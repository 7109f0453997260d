// The forms in which a recruiter adds a candidate, edits one, or records that they've withdrawn.
import editing { Draft }
import router
import ../../share/roster { Reason }
import ../../src/candidates { Details }
import ./forms { Buttons, Field, FormDialog }

pub view NewCandidate(on.close) {
  var draft = Draft<Details>.blank()

  <FormDialog title="Add a candidate" on.close={on.close()}>
    <form
      edits={edit @draft}
      key="new"
      on.submit={
        id = await Server.candidates.add(form)
        router.push("/candidates/{id}")
      }
    >
      <CandidateFields draft={edit @draft}/>
      <Buttons submit="Add" on.cancel={on.close()}/>
    </form>
  </FormDialog>
}

pub view CandidateEditor(id: Text, details: Details, on.close) {
  var draft = Draft.of(details)

  <FormDialog title="Edit the candidate" on.close={on.close()}>
    <form
      edits={edit @draft}
      key={id}
      on.submit={
        await Server.candidates.update(id, form)
        on.close()
      }
    >
      <CandidateFields draft={edit @draft}/>
      <Buttons submit="Save" on.cancel={on.close()}/>
    </form>
  </FormDialog>
}

view CandidateFields(edit draft: Draft<Details>) {
  <Field label="Name" value={edit @draft.name} required autofocus autocomplete="off"/>
  <Field label="Phone" type="tel" value={edit @draft.phone} autocomplete="off" data-never-store=""/>
  <Field
    label="Email"
    type="email"
    value={edit @draft.email}
    autocomplete="off"
    data-never-store=""
  />
}

pub view WithdrawalForm(name: Str, on.withdraw: Reason, on.close) {
  <FormDialog title="Withdraw {name}" on.close={on.close()}>
    <form on.submit={await on.withdraw(form)}>
      <p class="muted">
        "Their passes are kept, in case they come back. A seat in the academy isn't."
      </p>
      <label>
        "The candidate"
        <select name="value">
          for reason in Reason.all { <option value={reason.name}>{reason.words}</option> }
        </select>
      </label>
      <Buttons submit="Record withdrawal" on.cancel={on.close()}/>
    </form>
  </FormDialog>
}
