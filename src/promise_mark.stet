// The mark that a promise has, on the chart and in the list.
import extra/tui { Style }
import ./promises { Standing }

// These are in order, from the least pressing to the most.
pub table PromiseMark | glyph: Str | style: Style {
  past                | "·"        | Style { dim: true }
  good                | "✓"        | Style { color: :green }
  broken              | "✗"        | Style { color: :red }
}

pub fn PromiseMark.new(standing: Standing) -> PromiseMark {
  match standing {
    :past => :past
    :good => :good
    :broken(_) => :broken
  }
}
