import ../rules/plan { Plan }
import ../rules/sheet { Sheet }
import ../rules/workshop { Workshop }
import ./halcyon
import ./marlowe
import ./pipit

pub const plans: List<Plan> = [pipit.plan(), marlowe.plan(), halcyon.plan()]

// The page opens on the machine that's mid-repair, since it has the most to show.
pub fn first_workshop() -> Workshop {
  Workshop([Sheet(pipit.plan()), marlowe.mid_repair(), Sheet(halcyon.plan())], 1)
}
