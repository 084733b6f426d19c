// Puts times, authors, jobs, commands and links into words.
import json
import time
import ./links { Author, Link }
import ./scopes { Job }

// In UTC, with a fraction of a second only if there is one.
pub fn moment(at: Moment) -> Text { time.format(at).replace(".000Z", "Z") }

// The end's date is left out if it's the same as the start's.
pub fn period(start: Moment, end: Moment) -> Text {
  "{moment(start)} to {moment(end).trim_prefix("{time.date(start)}T")}"
}

pub fn author(who: Author) -> Text {
  match who {
    :person(name) => name
    :scheduled_job(name) => "the scheduled job {name}"
  }
}

pub fn job(which: Job) -> Text {
  match which.kind {
    :change => "change {which.name}"
    :scheduled => "scheduled job {which.name}"
  }
}

pub fn command(account: Str, host: Str, text: Str) -> Text { "{account}@{host} {json.quote(text)}" }

pub fn what(link: Link) -> Text {
  session = "{link.host} session {link.session}"
  match link.kind {
    :sign_in(sign_in) => {
      origin = if sign_in.route is some(route) { "from {route.from}" } else { "at the console" }
      key = if sign_in.key is some(used) { " with key {used}" } else { "" }
      "{session}: sign-in as {sign_in.account} {origin}{key}"
    }
    :switch(parent, account) => "{session}: switch to {account} from session {parent}"
    :scheduled(job) => "{session}: scheduled job {job}"
    :unknown_session => "{session}: held by someone unknown"
    :unknown_connection(route) => "{link.host}: someone connected from {route.from} to {route.to}"
    :terminal => "{session}: terminal"
    :connection(route) => "{session} connected from {route.from} to {route.to}"
    :attachment(terminal) => "{session} attached to terminal {terminal}"
  }
}

// When a link was live, and the records that say so.
pub fn when(link: Link) -> Text {
  is_start_logged = link.gap != :start_not_logged
  start = if is_start_logged { moment(link.start) } else { "start not logged" }
  end = link.end else return "{start}, end not logged  [{link.source}]"

  sources = if end.source == link.source { "{link.source}" } else { "{link.source}, {end.source}" }
  if not end.is_logged { return "{start}, over by {moment(end.at)}  [{sources}]" }
  if not is_start_logged { return "{start}, ended {moment(end.at)}  [{sources}]" }
  "{period(link.start, end.at)}  [{sources}]"
}
