// Office 10 asks office 20, which asks office 30. Site 2 asks office 30 directly.
const top_request = Holder { id: 3, office_id: 30, parent_id: none, unmet: 15 }

const lower_requests: List<Holder> = [
  Holder { id: 1, office_id: 10, parent_id: 2, unmet: 10 },
  Holder { id: 2, office_id: 20, parent_id: 3, unmet: 10 },
]

fn summary(deep_units: Units, direct_units: Units) -> List<(Int, Int, Int, Int)> {
  handovers = plan(top_request, lower_requests, [
    Share { need_id: 7, site_id: 1, holder_id: 1, units: deep_units, unmet: 10 },
    Share { need_id: 8, site_id: 2, holder_id: 3, units: direct_units, unmet: 5 },
  ])
  handovers.map(one => (one.office_id, one.to_id, Int(one.units), Int(one.still_unmet)))
}

test "a share passes through every office on the way to its site" {
  expect summary(6, 3) == [(10, 1, 6, 4), (30, 2, 3, 2), (20, 10, 6, 4), (30, 20, 6, 4)]
}

test "those who are short are told when nothing is coming" {
  expect summary(0, 5) == [(10, 1, 0, 10), (30, 2, 5, 0), (20, 10, 0, 10), (30, 20, 0, 10)]
}

test "an office whose sites lack nothing is passed over" {
  filled = Holder { id: 1, office_id: 10, parent_id: 3, unmet: 0 }
  direct = Share { need_id: 8, site_id: 2, holder_id: 3, units: 3, unmet: 5 }
  expect plan(top_request, [filled], [direct]).map(one => one.to_id) == [2]
}
