import ./catalog { Store }
import ./plan { Promotion }

test "numbers over a thousand are plain, and a promotion on hold has no lift" {
  stores = Set.of([Store.campus])
  judged = [
    Judged {
      promotion: Promotion { first: :wine, second: :pasta, percent: 25, stores },
      seen: 1340,
      status: :running(1.88),
    },
    Judged {
      promotion: Promotion { first: :oat_milk, second: :tea, stores, time: :morning },
      seen: 7,
      status: :on_hold(:too_few),
    },
  ]
  expect write_csv(judged, [1162.80, 0]).lines()[1..] == [
    "Wine,Pasta,Campus,All day,25,Running,1.9,1340,1162.80",
    "Oat milk,Tea,Campus,Morning,10,On hold,,7,0.00",
  ]
}
