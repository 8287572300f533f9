// The task that owns every survey's points and resample requests. It takes the crews' reports in
// the order that they arrive, and saves each one before it answers or looks at the next.
import error
import logging
import tasks
import server/mailbox
import server/rules
import ./protocol { Report }
import ./rejection { Rejection }
import ./state { database, Outcome }

pub type Answer = accepted(Outcome) | rejected(Rejection)

pub shared port Reports = mailbox.Mailbox<Report, Answer>

// Runs the owner until it's canceled.
pub fn serve() { mailbox.serve(Reports, report => answer(report)) }

// Hands a report to the owner, and waits until it's on disk.
pub fn submit(report: Report) -> Outcome fails Rejection {
  match mailbox.call(Reports, report) catch _ { fail Rejection.down } {
    :accepted(outcome) => outcome
    :rejected(reason) => fail reason
  }
}

fn answer(report: Report) -> Answer {
  // It's isolated so that a panic fails this report, and not every crew's.
  outcome = tasks.isolated(() => save(report)) catch e {
    match e {
      Rejection(reason) => return :rejected(reason)
      error.Error(failure) => {
        logging.error("can't save a report", [("why", "{failure}")])
        return :rejected(if failure.status == 507 { :full } else { :down })
      }
      tasks.StopReport(stop) => {
        logging.error("a report was stopped", [("why", "{stop}")])
        return :rejected(:down)
      }
    }
  }

  :accepted(outcome)
}

fn save(report: Report) -> Outcome {
  database.change(rules.no_caller(), (draft, _) => draft.apply(report))
}
