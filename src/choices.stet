// What someone may ask of a list of files, in a run or in a comparison.
import server/http
import ./figures { Figure }
import ./pairing { Pair }

pub type Order = asc | desc
pub type Sort = by_name | by_figure(Figure)

pub Sort is Shown {
  fn text(self) -> Text {
    match self {
      :by_name => "name"
      :by_figure(figure) => figure.name
    }
  }
}

pub Sort is FromText {
  misfit = "must be name or a figure, such as wasted or hit_rate"

  fn read(text: Str) -> Sort? {
    if text == "name" { :by_name } else { :by_figure(try Figure.from_name(text)) }
  }
}

// The choices as an address has them, without their defaults.
pub data Asked { search: Text = "", sort: Sort? = none, order: Order? = none }
pub Asked is http.Query { search as "match" }

pub data Choices { search: Text, sort: Sort, order: Order, pair: Pair }

pub fn Asked.for_run(self) -> Choices { @with_defaults(:by_name, :path) }

pub fn Asked.for_comparison(self, pair: Pair?) -> Choices {
  @with_defaults(:by_figure(:wasted), pair else :path)
}

fn Asked.with_defaults(self, default_sort: Sort, pair: Pair) -> Choices {
  sort = @sort else default_sort
  default_order: Order = if sort is :by_name { :asc } else { :desc }
  Choices { search: @search, sort, order: @order else default_order, pair }
}

// Whether the search keeps the file with this full name.
pub fn Choices.matches(self, path: Str) -> Bool { @pair.name_of(path).contains(@search) }

// The figure that a list has to show.
pub fn Choices.figure(self) -> Figure {
  match @sort {
    :by_name => :wasted
    :by_figure(figure) => figure
  }
}
