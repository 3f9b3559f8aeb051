// How each payment and refund stands, after all the notes about it. The margin's marks and buttons
// and a statement's list all come from here.
import ../share/nights { Day }
import ./history { Step }
import ./page { Page }

// `dated_by` is the number of the note that gave it its present day.
pub data TransferState { paid_on: Day, dated_by: Int, is_struck_out: Bool }

// By id, which is the number of the note that recorded it. `steps` are those that led to `page`.
pub fn by_id(page: Page, steps: [Step]) -> Map<Int, TransferState> {
  var redated_by = Map<Int, Int>()
  for step in steps {
    if step.effect is :transfer(effect) and effect.act is :redated(_) {
      redated_by[effect.id] = step.number
    }
  }

  Map.of(
    page.transfers,
    it => (
      it.id,
      TransferState {
        paid_on: it.transfer.date(),
        dated_by: redated_by.get(it.id) else it.id,
        is_struck_out: it.is_struck_out,
      },
    ),
  )
}
