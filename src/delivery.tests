// A message that the fake exchange has accepted, and the ways that the tests describe one.
import json { Json }
import time

// The body is kept just as it came, and all else is read from it.
pub data Delivery { body: Text, received_at: Moment }

pub data Address is Json { application: Text, agency: Text }

// These follow PROTOCOL.md, and share nothing with the program's own types.
pub type Content =
  | referral(Referral)
  | answer(Answer)
  | closed
  | not_counted(Notice)
  | due(Due)
  | reminder(Chase)
  | overdue(Chase)

pub Content is Json { tag = :member("type") }

pub data Referral { revision: Int, allowed_days: Int, parts: List<Text> }
pub data Answer { question: Int, text: Text }
pub data Notice { response: Int, revision: Int }
pub data Due { revision: Int, due_on: Text, as_of: Moment }
pub data Chase { revision: Int, due_on: Text }

pub fn Delivery.address(self) -> Address {
  json.try_decode<Address>(@body) else panic("a message names its application and agency")
}

pub fn Delivery.content(self) -> Content {
  json.try_decode<Content>(@body) else panic("a message is as PROTOCOL.md gives it")
}

// For example, "A fire referral 1". Two messages with the same summary tell an agency the same.
pub fn Delivery.summary(self) -> Text {
  today = time.date(@received_at)
  news = match @content() {
    :referral(referral) => "referral {referral.revision}"
    :answer(answer) => "answer {answer.question}: {answer.text}"
    :closed => "closed"
    :not_counted(notice) => "not_counted {notice.response}: revision {notice.revision}"
    :due(due) => "due {due.due_on} as of {due.as_of}"
    :reminder(chase) => "reminder {chase.revision} for {chase.due_on} on {today}"
    :overdue(chase) => "overdue {chase.revision} for {chase.due_on} on {today}"
  }

  Address { application, agency } = @address()
  "{application} {agency} {news}"
}

// For example, "03-10 due 1 03-15" arrived on March 10th, and has that revision and due date.
pub fn Delivery.diary_line(self) -> Text {
  news = match @content() {
    :referral(referral) => "referral {referral.revision}"
    :answer(_) => "answer"
    :closed => "closed"
    :not_counted(notice) => "not_counted {notice.revision}"
    :due(due) => "due {due.revision} {without_year(due.due_on)}"
    :reminder(chase) => "reminder {chase.revision} {without_year(chase.due_on)}"
    :overdue(chase) => "overdue {chase.revision} {without_year(chase.due_on)}"
  }

  "{without_year("{time.date(@received_at)}")} {news}"
}

fn without_year(date: Str) -> Str { date[5..] }
