// Where waterlines cross, objects change places. So the sheet is painted in upright bands, each of
// which has one order.
import ./geometry { Bounds, Column, width }
import ./objects { Object }

// The columns from `first` up to `end`. `order` has the index of every object, from far to near.
pub data Band { first: Column, end: Column, order: List<Int> }

// `areas` says where each object shows. A band ends only where two that show have changed places,
// since an object is drawn once for each band that it's in.
pub fn of(shown: [Object], areas: [Bounds]) -> List<Band> {
  var bands: List<Band> = [Band { first: 0, end: width, order: order_at(shown, 0) }]
  if shown.all(object => object.waterline is :level(_)) { return bands }
  for x in 1..width {
    if not is_in_order(bands[bands.size - 1].order, shown, areas, x) {
      bands[bands.size - 1].end = x
      bands.push(Band { first: x, end: width, order: order_at(shown, x) })
    }
  }

  bands
}

fn order_at(shown: [Object], x: Int) -> List<Int> {
  List.filled_by(shown.size, i => i).sorted_by(i => shown[i].nearness_at(x))
}

fn is_in_order(order: [Int], shown: [Object], areas: [Bounds], x: Int) -> Bool {
  showing = order.filter(i => areas[i].left <= x <= areas[i].right)
  for at in 1..showing.size {
    if shown[showing[at - 1]].nearness_at(x) > shown[showing[at]].nearness_at(x) { return false }
  }

  true
}
