// Adding and removing the links between people.
import tasks
import /src/main { with_server }
import ./helpers { add_person, new_account, new_id, post_link }

with main

test "a link is kept once, from whichever end it's stated, and goes with its person" {
  with_server(() => {
    family = new_account(:family)
    (first, second, third) =
      (add_person(family, "Ilu"), add_person(family, "Wen"), add_person(family, "Zefa"))
    expect post_link(family, first, "child", second).status() == 201
    expect post_link(family, second, "parent", first).status() == 409
    expect post_link(family, third, "sibling", second).status() == 201
    expect post_link(family, second, "sibling", third).status() == 409
    expect post_link(family, first, "spouse", first).status() == 400
    expect post_link(family, first, "spouse", 99).status() == 404

    expect family.get("/links?person_id={first}").json_at("items")
      == `[{"id":1,"person_id":2,"relation":"parent","relative_id":1}]`
    expect family.delete("/people/{second}").status() == 204
    expect family.get("/links").int_at("items.size") == 0
  })
}

test "a family adds and removes only links that reach one of its own people" {
  with_server(() => {
    (family, other) = (new_account(:family), new_account(:family))
    (first, second) = (add_person(family, "Ilu"), add_person(family, "Wen"))
    rudo = add_person(other, "Rudo", :male, 1970)
    expect post_link(other, first, "sibling", second).status() == 403
    expect post_link(new_account(:learner), first, "sibling", second).status() == 403

    inside = new_id(post_link(family, first, "sibling", second))
    across = new_id(post_link(other, first, "spouse", rudo))
    expect other.delete("/links/{inside}").status() == 404
    expect family.delete("/links/{across}").status() == 204
    expect new_account(:custodian).delete("/links/{inside}").status() == 204
  })
}

test "nobody becomes their own ancestor, even by links that are added at once" {
  with_server(() => {
    family = new_account(:family)
    (first, second, third) =
      (add_person(family, "Ilu"), add_person(family, "Wen"), add_person(family, "Zefa"))
    circle = [(first, second), (second, third), (third, first)]
    statuses =
      tasks.map_index(3, i => post_link(family, circle[i].0, "parent", circle[i].1).status())
    expect statuses.sorted() == [201, 201, 409]
  })
}
