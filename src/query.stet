// The library ignores a query name that no input reads, so a misspelled option would give a
// believable, wrong answer. Every read takes an `Only` to refuse those.
import error
import format
import url
import server/http { Query }

// Refuses any query name that none of the handler's queries has, as in `_: Only<Window, Slow>`. Put
// it before the other inputs, so that `?tema=drm` is refused for that name, and not for lacking
// one.
pub type Only<A = NoNames, B = NoNames, C = NoNames, D = NoNames> {}

pub data NoNames is Query {}

pub Only<A: Query, B: Query, C: Query, D: Query> is http.Input {
  source = :request

  fn read(request: http.Request, _name: Str) -> Only<A, B, C, D> {
    refuse_others(request, names<A>() + names<B>() + names<C>() + names<D>())
    Only {}
  }
}

fn names<T: Query>() -> List<Str> {
  format.names_of<T, http.InQuery>() catch _ { panic("the router has read T as a query") }
}

fn refuse_others(request: http.Request, taken: [Str]) {
  (_, sent) = request.target().cut('?')
  if url.parse_query(sent else "").first_where(param => not taken.has(param.name)) is some(other) {
    fail error.with_field(
      error.bad_request("it isn't a query name that this route takes"),
      other.name,
    )
  }
}
