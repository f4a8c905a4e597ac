// Emails that say something is waiting in the app. Inboxes get shared, so these have no dates,
// notes or children's names.
import error
import json { Json }
import smtp
import unicode
import server/backend { Tx }
import server/jobs
import server/mail
import ../share/direction { isolated }
import ./access { Parent }
import ./account_mail
import ./mail_settings { Mailer }
import ./state { database, State }

pub table News   | subject: Str                                   | words: Str {
  invited        | "You're invited to a calendar"                 | "has invited you to a calendar in Nights in Two Homes. To see it, sign in or create an account with this email address"
  proposed       | "A proposal is waiting for you"                | "has sent you a proposal. Nothing changes unless you accept it"
  accepted       | "Your proposal was accepted"                   | "has accepted your proposal, and the calendar has been updated"
  declined       | "Your proposal was declined"                   | "has declined your proposal"
  withdrawn      | "A proposal was withdrawn"                     | "has withdrawn a proposal"
  zone_asked     | "A request for a time zone is waiting for you" | "has asked to change the calendar's time zone. Nothing changes unless you accept"
  zone_accepted  | "Your request for a time zone was accepted"    | "has accepted your request, and the calendar's time zone has changed"
  zone_declined  | "Your request for a time zone was declined"    | "has declined your request to change the calendar's time zone"
  zone_withdrawn | "A request for a time zone was withdrawn"      | "has withdrawn a request to change the calendar's time zone"
  renamed        | "The other parent has changed their name"      | "has changed their name on the calendar"
}

// `proposal_id` is none unless the news is about a proposal.
data Notice { to: Text, sender: Text, news: News, family_id: Text, proposal_id: Int? }

Notice is Json { is_saved = true }

data Notices {}

Notices is jobs.Queue {
  name = "notices"
  Value = Notice
}

pub fn tell_other_parent(db: State, edit tx: Tx, parent: Parent, proposal_id: Int?, news: News) {
  other_id = parent.family.parent_at(parent.home.other()) else return
  (to, sender) = (db.person(other_id).email, isolated(db.person(tx.user_id).name))
  Notices {}.add(edit tx, parent.family_id, Notice {
    to,
    sender,
    news,
    family_id: parent.family_id,
    proposal_id,
  })
}

pub fn tell_invited(db: State, edit tx: Tx, family_id: Str, to: Str) {
  inviter = db.person(tx.user_id)
  sender = "{isolated(inviter.name)} ({inviter.email})"
  Notices {}.add(edit tx, family_id, Notice {
    to,
    sender,
    news: :invited,
    family_id,
    proposal_id: none,
  })
}

// Sends notices until the server stops. account_mail logs what's wrong with the settings.
pub fn send_all() {
  (mailer, site_url) = account_mail.read_settings() catch _ { return }
  Notices {}.run_calls(database, :one_peer, job => send(mailer, site_url, job))
}

fn send(mailer: Mailer, site_url: Href, job: jobs.Job<Notice>) {
  notice = job.value
  address =
    smtp.Address.parse_international(notice.to) else fail jobs.give_up(error.other("bad address"))
  link: Href = match notice.proposal_id {
    some(id) => "{site_url}/calendars/{notice.family_id}/proposals/{id}"
    none if notice.news is :invited => "{site_url}/calendars"
    none => "{site_url}/calendars/{notice.family_id}/people"
  }

  message = smtp.Mail {
    sender: smtp.Mailbox { name: "Nights in Two Homes", address: mailer.sender },
    to: [smtp.Mailbox { name: "", address }],
    subject: notice.news.subject,
    text: "{on_one_line(notice.sender)} {notice.news.words}.\n\n{link}\n",
  }

  jobs.require_sent(mail.try_send_smtp(mailer.relay, job.idempotency_key, message))
}

// Anyone can choose a name, which mustn't pass for a paragraph from the site.
fn on_one_line(name: Str) -> Text {
  unicode
    .split_where(
      name,
      c => unicode.category(c) is :control | :line_separator | :paragraph_separator
        | :space_separator,
    )
    .filter(word => not word.is_empty())
    .join(" ")
}
