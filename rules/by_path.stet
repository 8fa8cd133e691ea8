// Finds the rules whose paths are in a folder, so that a run of a few files needn't try them all.

import ./regions { is_spelled_within }
import ./scopes { Scope }

// The positions of a list of scopes, in the order of their paths.
pub type ByPath { order: List<Size> }

pub spec fn ByPath.is_of(self, scopes: [Scope]) -> Bool {
  (every at in @order { at < scopes.size })
    and (every at in 0..scopes.size { @order.has(at) })
    and every later in 0..@order.size {
      every earlier in 0..later {
        scopes[@order[earlier]].region.path <= scopes[@order[later]].region.path
      }
    }
}

pub fn ByPath.new(scopes: [Scope]) -> ByPath {
  claim result.is_of(scopes)

  var order = List.filled_by(scopes.size, at => Size(at))
  order.sort_by(at => scopes[at].region.path[..])
  ByPath { order }
}

// Returns the positions of the scopes whose paths start with the names in `outer`.
internal fn ByPath.within(self, outer: Str, scopes: [Scope]) -> List<Size> {
  proved require @is_of(scopes)
  claim every at in result { at < scopes.size }
  claim every at, scope in scopes {
    if is_spelled_within(scope.region.path, outer) { result.has(at) }
  }

  if outer is "" | "/" { return @starting_with(outer, scopes) }

  // Other names may lie between these two, as "src.c" does between "src" and "src/a.c".
  first = @order.partition_point(at => scopes[at].region.path < outer)
  end = @order.partition_point(at => scopes[at].region.path <= outer)
  @order[first..end] + @starting_with("{outer}/", scopes)
}

fn ByPath.starting_with(self, start: Str, scopes: [Scope]) -> List<Size> {
  proved require @is_of(scopes)
  claim every at in result { at < scopes.size }
  claim every at, scope in scopes {
    if scope.region.path.starts_with(start) { result.has(at) }
  }

  first = @order.partition_point(at => scopes[at].region.path < start)
  rest = @order[first..]
  copy rest[..rest.partition_point(at => scopes[at].region.path.starts_with(start))]
}
