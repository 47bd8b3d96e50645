// The four figures of a report, as columns that the tables of versions and of linings share. A
// table's row holds them in a field that's named `figures`.
import fields
import extra/data_table { Column, column }
import ../rules/report { Report }
import ./units { degrees, watts }

// They're all none in a row that has no report.
pub data Figures {
  coldest: F64? = none,
  damp: Size? = none,
  moldy: Size? = none,
  heat: F64? = none,
}

pub Figures is fields.Fields

pub fn Figures.of(report: Report) -> Figures {
  Figures {
    coldest: report.coldest()?.temperature,
    damp: report.damp.size,
    moldy: report.moldy().size,
    heat: report.balance.entering,
  }
}

// Each is named for its field in Figures.
table Figure | heading: Str {
  coldest    | "Coldest surface"
  damp       | "Damp cells"
  moldy      | "Others that risk mold"
  heat       | "Heat flow"
}

fn Figure.field(self) -> Text { "figures.{@name}" }

pub const all: List<Column> = Figure.all.map(figure => column(figure.field(), figure.heading))

pub view Cell(figures: Figures, field: Str) {
  figure = Figure.all.first_where(it => it.field() == field) else panic("it's no figure's column")

  match figure {
    :coldest => if figures.coldest is some(coldest) { {degrees(coldest)} }
    :damp => if figures.damp is some(count) { "{count}" }
    :moldy => if figures.moldy is some(count) { "{count}" }
    :heat => if figures.heat is some(heat) { {watts(heat)} } else { "Not settled" }
  }
}
