// A run of camps is a journey or a watch. Most of the page shows either in the same way.
import ./course { Course, Phase }
import ./journey { Journey }
import ./plan { Plan }
import ./verdict { Verdict }
import ./watch { Watch }

pub type Run = journey(Journey) | watch(Watch)

pub fn Run.phase(self) -> Phase {
  match self {
    :journey(journey) => journey.phase()
    :watch(watch) => watch.phase()
  }
}

pub fn Run.plan(self) -> Plan {
  match self {
    :journey(journey) => journey.plan()
    :watch(watch) => watch.plan()
  }
}

pub fn Run.next_plan(self) -> Plan? {
  match self {
    :journey(journey) => journey.next_plan()
    :watch(watch) => watch.next_plan()
  }
}

pub fn Run.verdict(self) -> Verdict? {
  match self {
    :journey(journey) => journey.verdict()
    :watch(watch) => watch.verdict()
  }
}

pub fn Run.verdicts(self) -> List<Verdict> {
  match self {
    :journey(journey) => journey.verdicts
    :watch(watch) => watch.verdicts
  }
}

// Only a journey has sunlines.
pub fn Run.has_sunline(self, figure: Size) -> Bool {
  self is :journey(journey) and journey.has_sunline(figure)
}

pub fn Run.can_draw_sunline(self, figure: Size) -> Bool {
  self is :journey(journey) and journey.can_draw_sunline(figure)
}
