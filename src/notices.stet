// Emails that tell administrators of a warning, and finance staff of a statement.
import error
import json { Json }
import settings
import smtp
import time
import server/http
import server/jobs
import server/mail
import server/saved_state { Tx }
import ./state { HeldWarning, KeyRole, State, Statement, Warning, database }

// Each has the date in its row's key.
pub type Notice = warning(time.Date) | statement(time.Date)

data Letter { customer: Text, to: Text, notice: Notice }
Letter is Json { is_saved = true }

data Letters {}

Letters is jobs.Queue {
  name = "letters"
  Value = Letter
}

// Call this in the change that saves the statement, so that a crash can't lose its mail.
pub fn queue_statement(state: State, edit tx: Tx, customer: Str, quarter: time.Date) {
  notice = Notice.statement(quarter)
  queue(edit tx, customer, notice, recipients(state, customer, notice).keys())
}

// The same goes for a warning. One that's already held for the contract is then never mailed.
pub fn hold_warning(edit state: State, customer: Str, starts: time.Date, day: time.Date) {
  readers = recipients(state, customer, :warning(day)).keys()
  state.held_warnings.put((customer, starts), HeldWarning { day, readers })
}

pub fn queue_held_warning(edit state: State, edit tx: Tx, customer: Str, starts: time.Date) {
  held = state.held_warnings.get((customer, starts)) else return
  state.held_warnings.remove((customer, starts))
  queue(edit tx, customer, :warning(held.day), held.readers)
}

fn queue(edit tx: Tx, customer: Str, notice: Notice, readers: [Text]) {
  for to in readers {
    Letters {}.add(edit tx, customer, Letter { customer, to, notice })
  }
}

fn recipients(state: State, customer: Str, notice: Notice) -> Set<Text> {
  role: KeyRole = match notice {
    :warning(_) => :admin
    :statement(_) => :finance
  }

  keys = state.keys.all().under(customer).values()
  Set.of(keys.filter(key => key.role == role).map(key => key.email))
}

pub type Mailer { relay: mail.Relay, sender: smtp.Mailbox }

// Returns none if SMTP isn't set, and then no mail is sent.
pub fn read_mailer() -> Mailer? {
  if not settings.has("SMTP") { return none }
  address = smtp.Address.parse(Env.get("MAIL_FROM") else "")
    else fail settings.invalid("MAIL_FROM", "it has to be an email address when SMTP is set")

  var relay = mail.relay("SMTP")
  if settings.has("SMTP_LOGIN") { relay = relay.with_login_from_env("SMTP_LOGIN") }
  Mailer { relay, sender: smtp.Mailbox { name: "", address } }
}

// Tries are at most ten minutes apart. Mail that the relay refuses for good is still given up.
const until_sent = jobs.Options { give_up: :not_ever }

pub fn add_job(edit router: http.Router<Text>, mailer: Mailer?) {
  from mailer

  router.background(
    () => Letters {}.run_calls(database, :one_peer, options: until_sent, call: job => {
      if mailer is some(configured) { send(configured, job) }
    })
  )
}

fn send(mailer: Mailer, job: jobs.Job<Letter>) {
  Letter { customer, to, notice } = job.value
  state = database.state()

  // Their key may have been revoked while this waited.
  if not recipients(state, customer, notice).has(to) { return }

  address = smtp.Address.parse_international(to) else fail jobs.give_up(error.other("bad address"))
  (subject, text) = match notice {
    :warning(day) => warning_mail(customer, day, error.found(state.warnings.get((customer, day))))
    :statement(day) => statement_mail(customer, error.found(state.statements.get((customer, day))))
  }

  email = smtp.Mail {
    sender: mailer.sender,
    to: [smtp.Mailbox { name: "", address }],
    subject,
    text,
  }

  jobs.require_sent(mail.try_send_smtp(mailer.relay, job.idempotency_key, email))
}

fn warning_mail(customer: Str, day: time.Date, warning: Warning) -> (Text, Text) {
  text = """
    On {day}, {customer} had {warning.full_members.with_noun("full member", "full members")}, and its contract is for {warning.seats}.
    Days above that number are charged at the end of the quarter, less any unused prepaid days.

    To see who was counted and why: GET /customers/{customer}/days/{day}
    """

  ("{customer} is {warning.level.name} its contracted number of users", text)
}

type Amount = Decimal(2)

fn statement_mail(customer: Str, statement: Statement) -> (Text, Text) {
  Statement { quarter, totals, currency, .. } = statement
  text = """
    Billable days: {totals.billable_days}
    Prepaid days: {totals.prepaid_days}
    Credit from earlier quarters, in days: {totals.credit_days_before}
    Charged days: {totals.charged_days}
    Amount due: {Amount.units(totals.amount_due_cents)} {currency}

    For each person's billable days: GET /customers/{customer}/statements/{quarter.first_day}
    """

  ("Statement for {customer}, {quarter.first_day} to {quarter.last_day}", text)
}
