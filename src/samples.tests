// The headers, bins and findings that several modules' tests are built from.
import ./decisions { Ruling }
import ./lifts { Lift, LiftId }
import ./reconcile { Finding, Verdict }
import ./schedule { Bin, BinId, Coordinate, Customer, Position, Reading }

pub const bin_header = "bin_id,customer,tag,x_cm,y_cm,paid_lifts\n"
pub const lift_header = "lift_id,time,x_cm,y_cm,tag\n"
pub const decision_header = "lift_id,decision,bin_id,refunded\n"

pub fn bin_at(id: BinId, x: Coordinate, y: Coordinate, tag: Text? = none) -> Bin {
  Bin { id, customer: "ann", tag, position: Position { x, y }, paid_lifts: 1 }
}

pub fn lift_at(id: LiftId, second: Int) -> Lift {
  reading = Reading { position: Position { x: 0, y: 0 }, tag: none }
  Lift { id, time: Moment.from_seconds(second), reading }
}

// The office has ruled on the lift only if it's void.
pub fn with_verdict(id: LiftId, verdict: Verdict) -> Finding {
  ruling = Ruling { decision: if verdict is :void(_) { :void } else { :undecided } }
  Finding { lift: lift_at(id, 0), verdict, ruling }
}

pub fn overage(id: LiftId, customer: Customer = "ann") -> Finding {
  with_verdict(id, :overage(Bin { ..bin_at(7, 0, 0), customer, paid_lifts: 0 }))
}

pub fn flagged(id: LiftId) -> Finding { with_verdict(id, :flagged(:untagged)) }
pub fn voided(id: LiftId) -> Finding { with_verdict(id, :void(none)) }

pub fn refunded(finding: Finding) -> Finding {
  Finding { ..finding, ruling: Ruling { ..finding.ruling, is_refunded: true } }
}
