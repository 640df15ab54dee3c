// The direction, the visibility, the limits and the inspection.
part of airfield

// ## The tower's controls

pub spec fn selects_only(before: Airfield, after: Airfield, direction: Direction?) -> Bool {
  identical(after, Airfield { ..before, direction })
}

pub fn Airfield.select(edit self, direction: Direction?) {
  claim selects_only(old self, self, direction)

  @direction = direction
}

pub spec fn reports_only(before: Airfield, after: Airfield, visibility: Visibility) -> Bool {
  identical(after, Airfield { ..before, visibility })
}

pub fn Airfield.report_visibility(edit self, visibility: Visibility) {
  claim reports_only(old self, self, visibility)

  @visibility = visibility
}

// ## The electrician's limits

pub fn Airfield.set_limit(edit self, _by: Electrician, setting: RowLimit) {
  claim fails == ((old @schedule).refusal(setting) is not none)
  claim if fails { identical(@schedule, old @schedule) }
  claim if succeeds { schedule.sets_only(old @schedule, @schedule, setting) }
  claim identical(self, Airfield { ..old self, schedule: @schedule })

  @schedule.set(setting)
}

pub fn Airfield.remove_limit(edit self, _by: Electrician, row: Row, from: LaterStart) {
  claim schedule.removes_only(old @schedule, @schedule, row, from)
  claim identical(self, Airfield { ..old self, schedule: @schedule })

  @schedule.remove(row, from)
}

// The limits that apply at the reported visibility.
pub fn Airfield.current_limits(self) -> Limits {
  claim every setting: RowLimit {
    if @schedule.applies(setting, @visibility) { result.of(setting.row) == setting.limit }
  }

  @schedule.at(@visibility)
}

// ## Inspections

// The outages, the limits and the visibility stay as they were, and the judgments go by those.
pub spec fn inspects_only(before: Airfield, after: Airfield, row: Row?) -> Bool {
  identical(after, Airfield { ..before, inspected: row })
}

pub fn Airfield.inspect(edit self, _by: Electrician, row: Row) {
  claim inspects_only(old self, self, row)
  claim stays_usable(old self, self)

  @inspected = row
}

// Anyone may do this, since a row that was forgotten at full brightness could dazzle a pilot.
pub fn Airfield.end_inspection(edit self) {
  claim inspects_only(old self, self, none)
  claim stays_usable(old self, self)

  @inspected = none
}
