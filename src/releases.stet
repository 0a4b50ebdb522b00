// Engineers record when each release went out.
import error
import json { Json }
import sql { Row }
import server/db { Tx }
import server/http { Created }
import server/row_ids { Id }
import server/verbs { Verbs }
import ./access { Engineer, Releases }

pub fn add_routes(edit router: http.Router<Text>) { router.change("POST /releases", add_release) }

type ReleaseName = Text where 1 <= it.size <= 200

data NewRelease is Json { name: ReleaseName, released_at: Moment }
data Release is Json, Row { id: Id<Releases>, name: Text, released_at: Moment }

fn add_release(engineer: Engineer, edit tx: Tx, new: NewRelease) -> Created<Release> {
  release = tx.execute_one<Release>("""
    insert into {access.releases(engineer)} (name, released_at)
    values ({new.name}, {new.released_at})
    on conflict (name) do nothing returning *
    """)
    else fail error.conflict("A release has that name already.", code: "name_taken")

  Created(release)
}
