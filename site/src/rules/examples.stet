// Groups to start from. Every company in them is made up.
import ./group { Details, Group, Issued, Profit, Terms }
import ./study { Study }

pub table Example | title: Str        | lesson: Str {
  trading_house   | "A trading house" | "Most of the profit, but too few of the votes"
  pyramid         | "A pyramid"       | "Full control on a sliver of the profit"
  joint_venture   | "A joint venture" | "Exactly half of the votes"
  keiretsu        | "A keiretsu"      | "Mutual holdings all round"
  closed_circle   | "A closed circle" | "No outside owner, and so no answer"
  takeover_bid    | "A takeover bid"  | "The fewest shares aren’t the cheapest"
}

pub fn Example.study(self) -> Study {
  match self {
    :trading_house => trading_house()
    :pyramid => pyramid()
    :joint_venture => joint_venture()
    :keiretsu => keiretsu()
    :closed_circle => closed_circle()
    :takeover_bid => takeover_bid()
  }
}

// Whether the group is somebody's work, which the page couldn't make again.
pub fn is_own_work(group: Group) -> Bool {
  group.size() > 0 and not Example.all.any(example => example.study().group == group)
}

fn trading_house() -> Study {
  study_of(
    [
      ("Kaiyo Trading", 200_000_000, 48_000),
      ("Hokuto Steel", 40_000_000, 12_400),
      ("Minato Shipping", 25_000_000, 8_600),
      ("Sakura Foods", 8_000_000, -900),
      ("Kita Mining", 10_000_000, 3_200),
      ("Tsubame Motors", 60_000_000, 21_000),
    ],
    [
      (0, 1, 55), (0, 2, 46), (0, 3, 50), (0, 5, 18), (1, 4, 52), (1, 5, 20), (2, 5, 45), (3, 0, 2),
      (5, 2, 10),
    ],
  )
}

fn pyramid() -> Study {
  study_of(
    [
      ("Fuji Holdings", 1_000_000, 300),
      ("Asama Capital", 4_000_000, 1_100),
      ("Nasu Industries", 20_000_000, 6_500),
      ("Zao Electric", 150_000_000, 72_000),
    ],
    [(0, 1, 51), (1, 2, 51), (2, 3, 51)],
  )
}

fn joint_venture() -> Study {
  study_of(
    [
      ("Asahi Bussan", 90_000_000, 31_000),
      ("Umi Chemical", 12_000_000, 4_100),
      ("Seto Gas", 70_000_000, 19_000),
      ("Naruto LNG", 2_000_000, 9_000),
    ],
    [(0, 1, 80), (0, 3, 30), (1, 3, 20), (2, 3, 45)],
  )
}

fn keiretsu() -> Study {
  study_of(
    [
      ("Aoba Trading", 120_000_000, 36_000),
      ("Aoba Bank", 300_000_000, 95_000),
      ("Aoba Heavy", 80_000_000, 27_000),
      ("Aoba Realty", 15_000_000, 7_400),
      ("Aoba Glass", 30_000_000, 5_200),
    ],
    [
      (0, 1, 12), (1, 0, 5), (0, 2, 35), (1, 2, 5), (0, 3, 40), (3, 2, 12), (2, 3, 25), (2, 4, 38),
      (3, 4, 22), (4, 2, 9), (4, 1, 3),
    ],
  )
}

fn closed_circle() -> Study {
  study_of(
    [
      ("Tomoe Trading", 1_000_000, 5_000),
      ("Tomoe Finance", 500_000, 1_200),
      ("Tomoe Estates", 200_000, 800),
    ],
    [(0, 1, 100), (1, 2, 100), (2, 0, 100)],
  )
}

// One share of Oi Energy would be enough, but its other owner won't sell.
fn takeover_bid() -> Study {
  study_of(
    [
      ("Shinano Trading", 150_000_000, 42_000),
      ("Kiso Precision", 2_000_000, 5_600),
      ("Tenryu Logistics", 80_000_000, 1_900),
      ("Oi Energy", 1_000_000, 2_400),
      ("Hida Chemical", 30_000_000, 3_800),
    ],
    [(0, 1, 42), (0, 2, 46), (0, 3, 50), (0, 4, 34), (1, 4, 18), (2, 4, 12), (3, 4, 17)],
    terms: [
      Terms {},
      Terms { price: 48_000_00 },
      Terms { price: 310_50 },
      Terms { not_for_sale: 500_000 },
      Terms { price: 1_240_00 },
    ],
  )
}

// A holding is its owner, its company and a percentage. The first company is the parent, and the
// last is the target.
fn study_of(
  companies: [(Str, Issued, Profit)],
  holdings: [(Size, Size, Int)],
  terms: [Terms] = [],
) -> Study {
  var group = Group()
  {
    for at, (name, issued, profit) in companies {
      group.add(Details { name, issued, profit, terms: terms.get(at) else Terms {} })
    }

    for (owner, company, percent) in holdings {
      group.hold(owner, company, group.companies[company].issued * percent / 100)
    }
  } catch _ {
    panic("an example breaks the rules")
  }

  Study(group, 0, companies.size - 1)
}
