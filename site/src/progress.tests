// Players' saves have these names in this order, whatever the code calls them.
test "a save that has every field is written back just as it was" {
  text = [
    `{"moves":[{"tear":[{"x":1,"y":0}]}],"marks":[{"customer":1,"stamp":{"column":2,"row":0}}],`,
    `"clues":[1],"tears_shown":2,"sheets_spoiled":3,"checks":4,"known":"spoiled",`,
    `"wishes":[{"word":"JAM","stamps":7,"told":"letter"}],"sales_at_last_hint":5,`,
    `"shown_tear":{"path":[{"x":2,"y":0}],"plan":[{"customer":0,"stamps":7}],"is_drawn":true}}`,
  ].join("")
  expect json.encode(json.decode<Progress>(text)) == text
}
