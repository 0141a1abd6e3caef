// What staff are shown: who to call, and who needs nothing more.
import printf
import zone { Zone }
import ./moving { Displaced, Setback }
import ./notice
import ./telling { Family, Reach }
import ./visits { Obstacle, Session, Visit }

pub type Report { pub readonly to_call: List<Family>, pub readonly settled: List<Family> }

fn is_settled(family: Family) -> Bool {
  family.outcome is :rebooked(_, :sent(:delivered)) | :withdrawn(_)
}

// The booking as it was last seen, if it could ever be read.
fn latest_record(family: Family) -> read Visit? {
  match family.outcome {
    :rebooked(booking, _) => booking.visit
    :unsettled(visit, _) | :withdrawn(visit) => visit
    :unchecked(_) => family.displaced.visit
  }
}

// Sorts by when a family would set off for their old time, or for a new one that's earlier. If
// that's unknown, they come first.
fn urgency(family: Family) -> Int {
  visit = latest_record(family) else return Int.min_value()
  first_start = min(visit.original.start, visit.session.time.start)
  first_start.seconds() - 60 * Int(visit.journey_minutes)
}

pub fn Report.of(families: [Family]) -> Report {
  // Everyone is listed once, and is only spared a call if their notice arrived or they withdrew.
  claim result.to_call.size + result.settled.size == families.size
  claim every family in families {
    result.to_call.has(family)
      or family.outcome is :rebooked(_, :sent(:delivered))
      or family.outcome is :withdrawn(_)
  }

  claim every family in result.to_call + result.settled { families.has(family) }

  Report {
    to_call: families.filter(family => not is_settled(family)).sorted_by(urgency),
    settled: families.filter(is_settled),
  }
}

table obstacle_text(obstacle: Obstacle) -> Str {
  :lacks_adult       => "The party has no adult, or a child's accompanying adult isn't in it."
  :no_allowance      => "The booking has no allowed visit that covers it."
  :shared_allowance  => "Another booking names the same allowed visit, so put that right first."
  :room_closed       => "The booking is in a closed session. It changed during this run, so run it again."
  :room_reopened     => "The booking is in its original session, which is open again."
  :awaiting_approval => "The move is awaiting approval."
}

fn setback_text(setback: Setback) -> Text {
  match setback {
    :no_session => "No session with room fits this family."
    :refused => "The bookings server refused each session that was tried."
    :unconfirmed(problem) => "A move wasn't confirmed, but may still happen ({problem})."
    :not_tried => "The bookings server stopped answering before this family's turn."
  }
}

fn reach_text(reach: Reach) -> Text {
  match reach {
    :sent(:delivered) => "Their message was delivered."
    :sent(:queued) => "Their message hasn't been delivered yet."
    :sent(:failed) => "Their message couldn't be delivered."
    :sent(:had_other_details) => "Their message gave a different time or room."
    :sent(:went_to_other_phone) => "Their message went to a number that's no longer on the booking."
    :perhaps_sent(problem) => "Their message may not have been sent ({problem})."
    :not_sent(problem) => "This run couldn't send them a message ({problem})."
    :no_phone => "There's no phone number to send a message to."
    :short_notice => "That's too soon to leave to a message, so ask whether they can come."
    :too_late => "That time came before they were sent a message."
  }
}

// Staff pass this on, so it has a new time only if that's confirmed.
fn news(family: Family, local: Zone) -> Text {
  claim if family.outcome is :rebooked(booking, _) {
    result.starts_with("Confirmed for {notice.new_time(booking, local)}. ")
  }

  match family.outcome {
    :rebooked(booking, reach) =>
      "Confirmed for {notice.new_time(booking, local)}. {reach_text(reach)}"
    :unsettled(_, :room_closed) if family.displaced.setback is some(setback) =>
      "No new time. {setback_text(setback)}"
    :unsettled(_, obstacle) => "No new time. {obstacle_text(obstacle)}"
    :unchecked(problem) =>
      "The booking couldn't be read, so look it up before you call ({problem})."
    :withdrawn(_) => "They have withdrawn."
  }
}

fn heading(family: Family) -> Text {
  booking = "booking {family.displaced.id}"
  visit = latest_record(family) else return "Name unknown, {booking}"
  "{visit.contact.name}, {visit.contact.number() else "no phone"}, {booking}, resident {visit.resident}"
}

// What staff need in order to look for another time with the family.
fn circumstances(visit: Visit, local: Zone) -> Text {
  var parts: List<Text> = [
    "Was {notice.day_and_time(visit.original.start, local)}",
    "party of {visit.visitors.size}",
    "{visit.journey_minutes} min journey",
  ]
  children = visit.visitors.count(visitor => visitor.is_child)
  if children > 0 {
    parts[1] += " with {children.with_noun("child", "children")}"
  }

  if visit.times_canceled > 0 {
    parts.push("canceled {visit.times_canceled.with_noun("time", "times")} before")
  }

  if not visit.access_needs.is_empty() { parts.push("needs {visit.access_needs.join(" and ")}") }
  parts.join(", ") + "."
}

fn call_entry(family: Family, local: Zone) -> List<Text> {
  var lines: List<Text> = ["", heading(family)]
  if latest_record(family) is some(visit) { lines.push("  {circumstances(visit, local)}") }
  lines + ["  {news(family, local)}"]
}

fn settled_entry(family: Family, local: Zone) -> List<Text> {
  ["", heading(family), "  {news(family, local)}"]
}

pub fn Report.text(self, local: Zone) -> Text {
  var lines: List<Text> = ["Call list: {@to_call.size.with_noun("family", "families")}"]
  lines += @to_call.flat_map(family => call_entry(family, local))
  lines += ["", "No call needed: {@settled.size.with_noun("family", "families")}"]
  lines += @settled.flat_map(family => settled_entry(family, local))

  // Names come from the server, and mustn't be able to forge a line or hide one.
  lines.map(line => printf.replace_control_chars(line) + "\n").join("")
}

// ## What the report can't give away

// Staff read the report out to families. It would be the same if every booking that isn't confirmed
// were in any other session, so it can't show such a session's time or room.
pub proof fn unconfirmed_sessions_are_hidden(report: Report, other: Session, local: Zone) {
  claim Report {
    to_call: report.to_call.map(family => with_unconfirmed_in(other, family)),
    settled: report.settled.map(family => with_unconfirmed_in(other, family)),
  }.text(local) == report.text(local)

  entries_hide_sessions(report.to_call, other, local)
  entries_hide_sessions(report.settled, other, local)
}

proof fn entries_hide_sessions(families: [Family], other: Session, local: Zone) {
  spec changed = families.map(family => with_unconfirmed_in(other, family))
  claim changed.flat_map(family => call_entry(family, local))
    == families.flat_map(family => call_entry(family, local))
  claim changed.flat_map(family => settled_entry(family, local))
    == families.flat_map(family => settled_entry(family, local))

  flat_map_same(
    changed,
    family => call_entry(family, local),
    families,
    family => call_entry(family, local),
  )
  flat_map_same(
    changed,
    family => settled_entry(family, local),
    families,
    family => settled_entry(family, local),
  )
}

// Puts every record of this family's booking in that session, except one that was confirmed.
spec fn with_unconfirmed_in(session: Session, family: Family) -> Family {
  Family {
    displaced: Displaced {
      ..family.displaced,
      visit: family.displaced.visit.map(visit => Visit { ..visit, session }),
    },
    outcome: match family.outcome {
      :unsettled(visit, obstacle) => :unsettled(Visit { ..visit, session }, obstacle)
      :withdrawn(visit) => :withdrawn(Visit { ..visit, session })
      :rebooked(_, _) | :unchecked(_) => family.outcome
    },
  }
}
