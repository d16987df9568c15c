// An alarm's memory has to outlive the program, or a restart would repeat a once-only alarm.

part of alarms

pub Alarm is Bytes

internal data SavedAlarm {
  schedule: Schedule,
  zone: Zone,
  recurrence: Recurrence,
  anchor: Anchor,
  set_at: Moment,
  last: Firing?,
  planned_at: Moment,
  fired: Set<WallTime> = Set(),
  overdue: Map<WallTime, Moment> = Map(),
}

pub Alarm is StandIn {
  fn stand_in(self) -> SavedAlarm {
    SavedAlarm {
      schedule: @schedule,
      zone: @zone,
      recurrence: @recurrence,
      anchor: @anchor,
      set_at: @set_at,
      last: @last,
      planned_at: @planned_at,
      fired: @fired,
      overdue: @overdue,
    }
  }

  is_lossless = true

  fn from_stand_in(take saved: SavedAlarm) -> Alarm? {
    claim every alarm: Alarm {
      if identical(alarm.stand_in(), old saved) { identical(result, some(alarm)) }
    }

    SavedAlarm { schedule, zone, recurrence, anchor, set_at, last, planned_at, fired, overdue } =
      take saved
    Alarm { schedule, zone, recurrence, anchor, set_at, last, planned_at, fired, overdue }
  }
}
