// The rules for names.

// The id or name of a request, call, team, operation or release.
pub type Name = Text where 1 <= it.size <= 200

// ## Which names a team can have

// A team's pages have its name in their paths, so this accepts just the names that the router does.
// Escaping doesn't get a control character past it, or a `.` or `..` between separators.
pub fn fits_in_path(name: Str) -> Bool {
  name != undecodable
    and name.bytes.all(byte => byte >= ' ' and byte != 0x7f)
    and name.split_in(separators).all(part => part != "." and part != "..")
}

// The router takes this name to stand for a segment that it couldn't decode.
const undecodable: Str = "\u{fffd}"

const separators = ascii_set(`/\;`)

// What a team can be renamed to.
pub type NewName = Name
  where fits_in_path(it), "can't be U+FFFD, or have a control character, or . or .. as a segment"

// What a team can be renamed from. Earlier builds stored teams as U+FFFD, and a rename is how they
// get their pages.
pub type OldName = Name
  where fits_in_path(it) or it == undecodable,
    "can't have a control character, or . or .. as a segment"

// ## What a team is called now

// Has the current name for names that teams have given up.
pub type CurrentNames = Map<Name, Name>

// Claims spell this lookup out for themselves, so that they would catch a slip in it.
pub fn current(names: CurrentNames, team: Name) -> Name { names.get(team) else team }
