import ./garages { Garage, LegLength }
import ./groups { worst_first }
import ./oddities { find_oddity }
import ./splits { Splits }

test "each stay has its oddities' savings, or else nothing" (garage: Garage, shortest: LegLength) {
  splits = Splits(garage.quotes(), shortest, () => false)
  savings = Savings(splits, worst_first(splits, () => false), () => false)
  for stay in garage.stays() {
    for kind in Kind.all {
      expect savings.of(kind, stay) == (find_oddity(splits, kind, stay)?.saving else 0)
    }
  }
}
