// Each child's time in the water on each date, by name.
import json { Json }
import time { Date }
import ./people { Child, WaterTime, name_key }

pub data Practice { date: Date, name: Text, seconds: WaterTime }

pub Practice is Json

// Returns the entries, followed by one for each child who has been in the water in this lesson.
pub fn collect(entries: [Practice], lesson_date: Date, children: [Child]) -> List<Practice> {
  claim every key: Text {
    every date: Date {
      logged(result, key, date)
          == logged(entries, key, date)
            + (if date == lesson_date { swum(children, key) } else { 0 })
        and logged_on_other_dates(result, key, date)
          == logged_on_other_dates(entries, key, date)
            + (if date != lesson_date { swum(children, key) } else { 0 })
    }
  }

  swimmers = children.filter(child => child.today > 0s)
  entries
    + swimmers.map(child => Practice { date: lesson_date, name: child.name, seconds: child.today })
}

// Tells each child how much practice they've had. Today's moves to the child, so this returns the
// entries that are left.
pub fn hand_out(entries: [Practice], today: Date, edit children: List<Child>) -> List<Practice> {
  proved require children.all_distinct(child => name_key(child.name))
  claim children.size == (old children).size
  claim every at, child in children {
    child == Child { ..(old children)[at], today: child.today, earlier: child.earlier }
  }

  claim every at, child in children { has_been_given((old children)[at], child, entries, today) }

  claim every key: Text {
    every date: Date {
      logged(result, key, date)
        == if date == today and has_child(children, key) { 0 } else { logged(entries, key, date) }
    }
  }

  var positions = Map<Text, Size>(), kept = List<Practice>()
  for at, child in children {
    invariant every done in 0..at { positions.get(name_key(children[done].name)) == done }
    invariant every key, done in positions { done < at and name_key(children[done].name) == key }

    positions[name_key(child.name)] = at
  }

  for done, entry in entries {
    invariant children.size == (old children).size
    invariant every at, child in children {
      child == Child { ..(old children)[at], today: child.today, earlier: child.earlier }
    }

    invariant every at, child in children {
      has_been_given((old children)[at], child, entries[..done], today)
    }

    invariant every key: Text {
      every date: Date {
        logged(kept, key, date)
          == if date == today and positions.has(key) {
            0
          } else {
            logged(entries[..done], key, date)
          }
      }
    }

    match positions.get(name_key(entry.name)) {
      some(at) if entry.date == today => children[at].today += entry.seconds
      some(at) => {
        children[at].earlier += entry.seconds
        kept.push(entry)
      }
      none => kept.push(entry)
    }
  }

  kept
}

// The times below are in microseconds, and `key` is a name's `name_key`.
pub spec fn logged(entries: [Practice], key: Text, date: Date) -> Int {
  claim result >= 0

  entries.sum(entry => if name_key(entry.name) == key and entry.date == date {
    entry.seconds.micros()
  } else {
    0
  })
}

pub spec fn logged_on_other_dates(entries: [Practice], key: Text, date: Date) -> Int {
  claim result >= 0

  entries.sum(entry => if name_key(entry.name) == key and entry.date != date {
    entry.seconds.micros()
  } else {
    0
  })
}

pub spec fn swum(children: [Child], key: Text) -> Int {
  claim result >= 0

  children.sum(child => if name_key(child.name) == key { child.today.micros() } else { 0 })
}

// A Duration stops at about 36,000 years.
pub spec fn capped(micros: Int) -> Int { min(micros, 1 << 60) }

pub spec fn has_child(children: [Child], key: Text) -> Bool {
  any child in children { name_key(child.name) == key }
}

spec fn has_been_given(before: Child, after: Child, entries: [Practice], today: Date) -> Bool {
  key = name_key(before.name)
  after.today.micros() == capped(before.today.micros() + logged(entries, key, today))
    and after.earlier.micros()
      == capped(before.earlier.micros() + logged_on_other_dates(entries, key, today))
}
