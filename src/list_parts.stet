// The parts that a run's page and a comparison's share in their lists of files.
import markup
import ./controls { Controls, Subject }
import ./layout
import ./paging { Paging }

// This stands in for a list whose runs have no files at all.
pub fn no_files(subject: Subject) -> Html {
  match subject {
    :one_run => "<p>This trace has no faults or windows.</p>"
    :comparison(_) => "<p>These traces have no faults or windows.</p>"
  }
}

pub fn subtotal_row(matched: Size, cells: [Html]) -> Html {
  """
    <tr class="subtotal"><td class="text">Subtotal of {matched.with_commas()} matching</td>
    {cells}</tr>
    """
}

// Links to the list's other pages, or says that it's empty.
pub fn footer(matched: Size, controls: Controls, paging: Paging) -> Html {
  if matched == 0 { return "<p>No name contains that text.</p>" }
  layout.page_links(paging, matched, controls.parameters())
}
