// Where waterlines cross, objects change places. So the sheet is painted in upright bands, each of
// which has one order.
import ./geometry { Bounds, Column, Level, width }
import ./objects { Object }

// The columns from `first` up to `end`. `order` has the index of every object, from far to near.
pub data Band { first: Column, end: Column, order: List<Int> }

// `areas` says where each object shows. A band ends only where two that show have changed places,
// since an object is drawn once for each band that it's in.
pub fn of(shown: [Object], areas: [Bounds]) -> List<Band> {
  require areas.size == shown.size

  // The bands run from edge to edge, with no gap or overlap, and each has every object once.
  claim result[0].first == 0 and result[result.size - 1].end == width
  claim every i in 1..result.size { result[i - 1].end == result[i].first }
  claim every band in result {
    band.first < band.end and is_permutation(band.order, range_list(0, shown.size))
  }

  // In each column, no object is painted after a nearer one.
  claim every band in result {
    every x in band.first..band.end { is_far_to_near(band.order, shown, areas, x) }
  }

  var bands = List<Band>(), first = 0, order = order_at(shown, 0)
  if shown.all(object => object.waterline is :level(_)) {
    return [Band { first, end: width, order }]
  }

  for x in 1..width {
    invariant 0 <= first < x and is_permutation(order, range_list(0, shown.size))
    invariant every done in first..x { is_far_to_near(order, shown, areas, done) }
    invariant every band in bands {
      (every i in band.order { 0 <= i < shown.size })
        and every done in band.first..band.end { is_far_to_near(band.order, shown, areas, done) }
    }

    if not is_in_order(order, shown, areas, x) {
      bands.push(Band { first, end: x, order })
      (first, order) = (x, order_at(shown, x))
    }
  }

  bands.push(Band { first, end: width, order })
  bands
}

spec fn is_far_to_near(order: [Int], shown: [Object], areas: [Bounds], x: Int) -> Bool {
  every later in 0..order.size {
    every earlier in 0..later {
      (far, near) = (order[earlier], order[later])
      if areas[far].left <= x <= areas[far].right and areas[near].left <= x <= areas[near].right {
        (far_row, near_row) = (shown[far].waterline.row_at(x), shown[near].waterline.row_at(x))
        far_row < near_row or (far_row == near_row and shown[far].rank <= shown[near].rank)
      }
    }
  }
}

fn order_at(shown: [Object], x: Int) -> List<Int> {
  claim is_permutation(result, range_list(0, shown.size))
  claim every later in 0..result.size {
    every earlier in 0..later {
      shown[result[earlier]].nearness_at(x) <= shown[result[later]].nearness_at(x)
    }
  }

  List.filled_by(shown.size, i => i).sorted_by(i => shown[i].nearness_at(x))
}

fn is_in_order(order: [Int], shown: [Object], areas: [Bounds], x: Int) -> Bool {
  claim if result { is_far_to_near(order, shown, areas, x) }

  var nearest: (Level, Int)? = none
  for at, i in order {
    invariant every done in order[..at] {
      if areas[done].left <= x <= areas[done].right {
        nearest is some(last) and shown[done].nearness_at(x) <= last
      }
    }

    if x < areas[i].left or x > areas[i].right { continue }
    nearness = shown[i].nearness_at(x)
    if nearest is some(last) and nearness < last { return false }
    nearest = nearness
  }

  true
}
