// The routes for the links between people.
import error
import json { Json }
import sql { Row }
import server/db { Page, Tx }
import server/http { Created, SignedIn }
import server/verbs { Verbs }
import ./access { Contributor }
import ./family { Link }
import ./quota
import ./wire { Added, Paging }

pub fn add_routes(edit router: http.Router<Text>) {
  router.read("GET /links", list_links)
  router.change("POST /links", add_link)
  router.change("DELETE /links/:id", remove_link)
}

data LinkView is Json, Row { id: Int, person_id: Int, relation: family.Relation, relative_id: Int }
data Filter is http.Query { person_id: Int? = none }

fn list_links(_: SignedIn<Text>, filter: Filter, paging: Paging) -> Page<LinkView> {
  var links = access.links()
  if filter.person_id is some(id) {
    links = links.where_any(["person_id = {id}", "relative_id = {id}"])
  }

  db.page<LinkView>(links, "id", paging.page())
}

fn add_link(contributor: Contributor, edit tx: Tx, new: Link) -> Created<Added> {
  if new.person_id == new.relative_id {
    fail error.bad_request("a link needs two different people")
  }

  for id in [new.person_id, new.relative_id] {
    _ = error.found(tx.one<Int>("select id from {access.people()} where id = {id}"))
  }

  link = as_stored(new)
  if link.relation is :parent and is_ancestor(edit tx, link.person_id, link.relative_id) {
    fail error.conflict("that would make someone their own ancestor", code: "own_ancestor")
  }

  added = tx.execute_one<Added>("""
    insert into {access.links_for(contributor)} (person_id, relation, relative_id)
    values ({link.person_id}, {link.relation}, {link.relative_id})
    on conflict do nothing returning id
    """)
  quota.enforce(edit tx, :links)
  Created(added else fail error.conflict("they're already linked that way", code: "duplicate"))
}

// A link can be stated from either end. It's stored from one, so that a unique key finds a repeat.
fn as_stored(link: Link) -> Link {
  is_backward = match link.relation {
    :parent => false
    :child => true
    :sibling | :spouse => link.person_id > link.relative_id
  }

  if not is_backward { return link }
  Link { person_id: link.relative_id, relation: link.relation.inverse, relative_id: link.person_id }
}

fn is_ancestor(edit tx: Tx, elder_id: Int, descendant_id: Int) -> Bool {
  found = tx.one<Int>("""
    with recursive line (id) as (
      select {descendant_id}::bigint
      union
      select link.relative_id from line join {access.links()} on link.person_id = line.id
      where link.relation = 'parent')
    select id from line where id = {elder_id}
    """)
  found is not none
}

fn remove_link(contributor: Contributor, edit tx: Tx, id: Int) {
  tx.must_change("delete from {access.links_for(contributor)} where id = {id}")
}
