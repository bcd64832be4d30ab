import ./catalog { Store }
import ./plan { Promotion }

test "numbers over a thousand are plain, and a promotion on hold or run anyway has no lift" {
  stores = Set.of([Store.campus])
  judged = [
    Judged {
      promotion: Promotion { first: :wine, second: :pasta, percent: 25, stores },
      seen: 1340,
      status: :qualified(1.88),
    },
    Judged {
      promotion: Promotion { first: :oat_milk, second: :tea, stores, time: :morning },
      seen: 7,
      status: :on_hold(:too_few),
    },
    Judged {
      promotion: Promotion { first: :milk, second: :cake, stores, overrules_hold: true },
      seen: 12,
      status: :running_anyway(:chance),
    },
  ]
  expect write_csv(judged, [1162.80, 0, 20.64]).lines()[1..] == [
    "Wine,Pasta,Campus,All day,25,Running,1.9,1340,1162.80",
    "Oat milk,Tea,Campus,Morning,10,On hold,,7,0.00",
    "Milk,Cake,Campus,All day,10,Running anyway,,12,20.64",
  ]
}
