// The controls that search and sort a page's list of files. Each one keeps the other choices.
import markup
import ./choices { Asked, Choices, Order, Sort }
import ./figures { Figure }
import ./pairing { Pair }

// Whose files a page lists. A comparison has its runs' ids.
pub type Subject = one_run | comparison(List<Int>)

// `choices` is `asked` with its defaults. Only what was asked for is kept in links.
pub data Controls { subject: Subject, asked: Asked, choices: Choices }

pub fn Controls.for_run(asked: Asked) -> Controls {
  Controls { subject: :one_run, asked, choices: asked.for_run() }
}

pub fn Controls.for_comparison(asked: Asked, run_ids: [Int], pair: Pair?) -> Controls {
  Controls { subject: :comparison(run_ids), asked, choices: asked.for_comparison(pair) }
}

// The form only keeps an order that was asked for, so that a new sort otherwise gets its default.
pub fn Controls.form(self) -> Html {
  comparison_fields: Html = match @subject {
    :one_run => ""
    :comparison(run_ids) => {
      kept_runs = run_ids.map<Html>(id => "<input type='hidden' name='run' value='{id}'>")
      is_checked = @choices.pair is :base
      "<label><input type='checkbox' name='pair' value='base' checked={is_checked}> Ignore folders</label>{kept_runs}"
    }
  }

  kept_order: Html = match @asked.order {
    some(order) => "<input type='hidden' name='order' value='{order.name}'>"
    none => ""
  }

  figure_options = Figure.all.map(figure => option(:by_figure(figure), figure.label, @choices))
  (direction, opposite) = match @choices.order {
    :asc => ("Ascending", Order.desc)
    :desc => ("Descending", Order.asc)
  }

  reversed = "?{@parameters_in_order(opposite).join("&")}"
  """
    <form class="controls">
    <label>Name contains <input type="search" name="match" value="{@choices.search}"></label>
    <label>Sort by <select name="sort">{option(:by_name, "Name", @choices)}{figure_options}</select></label>
    {comparison_fields}{kept_order}<button>Show</button>
    <span>{direction}. <a href='{reversed}'>Reverse the order</a></span>
    </form>
    """
}

fn option(sort: Sort, label: Str, choices: Choices) -> Html {
  "<option value='{sort.text()}' selected={sort == choices.sort}>{label}</option>"
}

// What a link needs in its query to keep these choices, as in ["match=a%20b", "sort=used"].
pub fn Controls.parameters(self) -> List<Text> { @parameters_in_order(@asked.order) }

fn Controls.parameters_in_order(self, kept_order: Order?) -> List<Text> {
  var kept = List<Text>()
  if @subject is :comparison(run_ids) { kept.append(run_ids.map(id => "run={id}")) }
  if not @asked.search.is_empty() { kept.push("match={@asked.search.percent_encode()}") }
  if @asked.sort is some(sort) { kept.push("sort={sort}") }
  if kept_order is some(order) { kept.push("order={order.name}") }
  if @choices.pair is :base { kept.push("pair=base") }
  kept
}
