// Mails the result of a contest or a study to its author, once it's settled. A verdict only leaves
// a job here, so no trouble with mail can reach it.
import error
import settings
import smtp
import unicode
import server/backend { Tx }
import server/jobs
import server/mail
import server/saved_state
import ../share/result_text { headline, judged_words, range_words, settled_words }
import ./access { FinalResult }
import ./mail_settings { Mailer }
import ./state { database, State }

// A job holds just the id of the contest that took the last verdict, which may be a study's search.
data Results {}

Results is jobs.Queue { name = "results" }

// Call this in the change that saves the settling verdict, so that both are saved or neither is.
pub inline fn add(edit tx: Tx, author_id: Str, contest_id: Str) {
  Results {}.add(edit tx, author_id, contest_id)
}

// Sends the results until the server stops.
pub fn send_all() {
  (mailer, site_url) = (mail_settings.mailer(), mail_settings.site_url()) catch _ {
    // If a setting is only wrong, the results wait until it's corrected. With no relay they're
    // dropped, so that setting one up doesn't bring a flood of old ones.
    if not settings.has("SMTP") {
      Results {}.run_calls(database, :one_peer, _ => {})
    }

    return
  }

  Results {}.run_calls(
    database,
    :one_peer,
    job => send(mailer, site_url, job),
    options: jobs.Options { give_up: :not_ever },
  )
}

// If this fails, it's called again later.
fn send(mailer: Mailer, site_url: Href, job: jobs.Job<Text>) {
  claim never uses saved_state.Database.change

  // It sends the result that was read for this job, to that result's address and no other.
  claim before access.final_result(_, _, contest_id) { contest_id == job.value }
  claim before mail.try_send_smtp_if(_, _, sent, _, _, _) {
    last access.final_result returned some(found)
      and sent.to.size + sent.cc.size + sent.bcc.size == 1
      and sent.to.first()?.address == smtp.Address.parse_international(found.email)
      and last name_and_link returned (_, page)
      and sent.text == text_for(found, page)
  }

  settled = access.final_result(database.state(), database.members(), job.value) else return
  address = smtp.Address.parse_international(settled.email)
    else fail error.other("a result's author has an address that can't be mailed")
  (name, link) = name_and_link(database.state(), site_url, job.value)
  message = smtp.Mail {
    sender: smtp.Mailbox { name: "", address: mailer.sender },
    to: [smtp.Mailbox { name: "", address }],
    subject: "Settled: {on_one_line(name)}",
    text: text_for(settled, link),
  }

  // The author's role may change while a slow relay is taking the mail.
  jobs.require_sent(mail.try_send_smtp_if(mailer.relay, job.idempotency_key, message, () => {
    access.author_to_mail(database.state(), database.members(), job.value) is not none
  }))
}

fn name_and_link(db: State, site_url: Href, contest_id: Str) -> (Text, Href) {
  if db.study_ids.get(contest_id) is some(id) {
    study = db.studies.get(id) else panic("a study that has a verdict is never deleted")
    return (study.name, "{site_url}/studies/{id}")
  }

  contest = db.contests.get(contest_id) else panic("a contest that has a verdict is never deleted")
  (contest.search, "{site_url}/contests/{contest_id}")
}

// A mail can't be sent with a control character in its subject.
fn on_one_line(name: Str) -> Text {
  unicode.split_where(name, char => char is '\u{0}'..='\u{1f}' | '\u{7f}').join(" ")
}

fn text_for(settled: FinalResult, link: Href) -> Text {
  FinalResult { range, judged_count, ad_count, .. } = settled
  """
    {headline(range, false)}
    Possible outcomes: {range_words(range)}
    {judged_words(judged_count, ad_count)} {settled_words}

    {link}

    """
}
