// Where a teacher asks for a redraft, or withdraws that request.
import calls
import widgets/dialog
import widgets/toasts
import ../../src/marking { Progress }
import ../../src/redrafts
import ../../src/work { OpenRequest }
import ./layout { Field, FormButtons }

// Offers whichever of the two can be done for this student.
pub view RedraftButton(class_id: Text, assignment_id: Text, student: Progress, on.ask) {
  if student.request is some(request) {
    <WithdrawButton
      class_id={class_id}
      assignment_id={assignment_id}
      student={student}
      request={request}
    />
  } else if student.can_ask {
    <button class="small" aria-label="Ask {student.name} to redraft" on.click={on.ask()}>
      "Ask to redraft"
    </button>
  }
}

view WithdrawButton(class_id: Text, assignment_id: Text, student: Progress, request: OpenRequest) {
  live decision = calls.deciding_on(request)

  <button
    class="small"
    aria-label="Withdraw request to {student.name}"
    on.click={
      await Server.redrafts.withdraw(class_id, assignment_id, student.student_id, @decision.seen)
    }
  >
    "Withdraw request"
  </button>
}

pub view AskStudentDialog(class_id: Text, assignment_id: Text, student: Progress, on.close) {
  <RequestDialog
    title="Ask {student.name} for a redraft"
    on.ask={
      await Server.redrafts.ask(
        class_id,
        assignment_id,
        student.student_id,
        student.attempt + 1,
        value,
      )
    }
    on.close={on.close()}
  >
    "This will be their attempt {student.attempt + 1}."
  </RequestDialog>
}

pub view AskEveryoneDialog(class_id: Text, assignment_id: Text, on.close) {
  <RequestDialog
    title="Ask everyone for a redraft"
    on.ask={
      count = await Server.redrafts.ask_everyone(class_id, assignment_id, value)
      toasts.show("{count.with_noun("student was", "students were")} asked to redraft.")
    }
    on.close={on.close()}
  >
    "This asks each student whose latest attempt is released, unless they've been asked already or have no attempts left."
  </RequestDialog>
}

// `on.ask` is given the due date.
view RequestDialog(title: Text, children: view(), on.ask: Moment?, on.close) {
  fn ask(due: Moment?) {
    await on.ask(due)
    await on.close()
  }

  <dialog.Dialog aria-label={title} on.close={on.close()}>
    <form on.submit={await ask(form)}>
      <h2>{title}</h2>
      <p>children()</p>
      <p class="muted">
        "Once you release a redraft, its grade replaces the earlier one, even if it's lower."
      </p>
      <Field label="Due (optional)" name="due" type="datetime-local"/>
      <FormButtons submit="Ask" on.click={on.close()}/>
    </form>
  </dialog.Dialog>
}
