// Writes the answer for a shipment: a line for each container, and then the totals.
must not panic

import time
import ./releases { Decision, Hold }
import ./shipments { Container }
import ./treatments { Count }
import ./wording { span, timestamp }

pub fn lines(containers: [Container], decisions: [Decision]) -> List<Text> {
  proved require decisions.size == containers.size
  claim result.size == containers.size + 1
  claim every at, container in containers { announces(result[at], container.name, decisions[at]) }

  List.filled_by(containers.size, at => line(containers[at].name, decisions[at]))
    + [totals(decisions)]
}

spec fn announces(text: Str, name: Str, decision: Decision) -> Bool {
  match decision.status() {
    :released => text.starts_with("{name} RELEASE: ")
    :waiting => text.starts_with("{name} WAIT: ")
    :held => text.starts_with("{name} HOLD: ")
  }
}

fn line(name: Str, decision: Decision) -> Text {
  claim announces(result, name, decision)

  source = match decision.judged {
    some(judged) => "{on_one_line(judged.file_name)} trip {judged.trip.number}, "
    none => ""
  }

  match decision.standing {
    :released(done) =>
      "{name} RELEASE: {source}{describe(done.count)}, completed {timestamp(done.time)}"
    :waiting(count) => "{name} WAIT: {source}{describe(count)}, due {due_time(count)}"
    :held(hold) => "{name} HOLD: {source}{reason(hold)}"
  }
}

table reason(hold: Hold) -> Text {
  :no_trip                  => "no trip found"
  :copy_differs             => "another copy differs"
  :followed_by_unnamed      => "followed by an unnamed trip"
  :untrusted                => "can't be trusted"
  :overlapped               => "another trip overlaps"
  :later_unnamed(file_name) => "{on_one_line(file_name)} has a later unnamed trip"
  :no_rows                  => "no rows since loading"
  :not_cold                 => "no schedule is met or running"
}

fn on_one_line(file_name: Str) -> Text { file_name.replace("\n", `\n`) }

fn describe(count: Count) -> Text {
  "{count.schedule.max_temperature} C for {span(count.schedule.duration)},"
    + " cold from {timestamp(count.from)}"
}

const seconds_per_400_years = 146_097 * 24 * 3600

// `timestamp` stops at the year 9999, but a duration needn't. The calendar repeats every 400 years.
fn due_time(count: Count) -> Text {
  due = count.due_seconds()
  like = Moment.from_seconds(due % seconds_per_400_years)
  year = time.date(like).year
  "{year + due / seconds_per_400_years * 400}{timestamp(like).trim_prefix("{year}")}"
}

fn totals(decisions: [Decision]) -> Text {
  released = decisions.count(decision => decision.status() == :released)
  waiting = decisions.count(decision => decision.status() == :waiting)
  held = decisions.count(decision => decision.status() == :held)
  "{released} released, {waiting} waiting, {held} held"
}
