import ./sample_plans { shop_after }

test "a decision that can't be made is refused" {
  expect shop_after([:choose("Wiki", :drop)]) fails ImpossibleChoice { feature: "Wiki" }
  expect shop_after([:choose("Map", :simplify)]) fails ImpossibleChoice { feature: "Map" }
  expect shop_after([
    :choose("Chat", :drop),
    :choose("Chat", each(Choice.all)),
  ]) fails ImpossibleChoice { feature: "Chat" }
}

test "only a feature that's cut can be put back, and a cut that's put back had to be possible" {
  (decisions, name): (List<Decision>, Text) = each(
    ([:put_back("Wiki")], "Wiki"),
    ([:choose("Map", :keep), :put_back("Map")], "Map"),
    ([:choose("Map", :drop), :put_back("Map"), :put_back("Map")], "Map"),
    ([:choose("Map", :simplify), :put_back("Map")], "Map"),
    ([:choose("Chat", :drop), :choose("Chat", :simplify), :put_back("Chat")], "Chat"),
  )
  expect shop_after(decisions) fails ImpossibleChoice { feature: name }
}
