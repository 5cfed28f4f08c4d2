// The commemorative issues. A sheet is made from one issue's words, which gives the player
// something to look for.

pub table Issue | title: Str {
  orchard       | "In the Orchard"
  birds         | "Birds of the World"
  sea           | "Under the Sea"
  sky           | "The Night Sky"
  kitchen       | "In the Kitchen"
  music         | "Music Hall"
  weather       | "Whatever the Weather"
  farm          | "Down on the Farm"
  garden        | "The Flower Garden"
  railway       | "The Age of Steam"
  sail          | "Under Sail"
  safari        | "On Safari"
  bakery        | "The Bakery"
  castle        | "Castles and Kings"
  wardrobe      | "The Wardrobe"
  paint         | "The Paint Box"
  tools         | "The Tool Shed"
  woods         | "A Walk in the Woods"
  winter        | "Deep Midwinter"
  post          | "The Post Office"
  sport         | "Sports Day"
  bugs          | "Creepy-Crawlies"
  camp          | "Gone Camping"
  beach         | "At the Seaside"
}

pub fn Issue.words(self) -> List<Text> {
  word_line(self).upper_ascii().words().list().map(word => Text(word))
}

fn word_line(issue: Issue) -> Str {
  match issue {
    :orchard => """
      fig nut pip sap bud jam pear plum lime tree leaf ripe peel seed
      apple lemon peach mango olive cider grape guava
      cherry quince orange damson almond walnut basket branch
      """
    :birds => """
      owl hen jay emu egg fly wren swan dove hawk crow nest lark duck
      robin eagle heron finch raven stork goose swift
      falcon puffin parrot magpie pigeon toucan thrush osprey
      """
    :sea => """
      cod eel ray fin net sea crab reef kelp tuna seal clam wave tide
      whale shark coral squid prawn pearl shell diver
      oyster turtle urchin shrimp sponge salmon walrus mussel
      """
    :sky => """
      sun sky orb ray star moon dusk dark glow nova beam
      comet orbit lunar space earth night solar
      planet meteor galaxy rocket nebula cosmos crater aurora
      """
    :kitchen => """
      pan pot cup jug mug wok lid oven fork bowl dish sink boil stir chef
      spoon whisk knife ladle plate stove apron sieve
      kettle grater fridge recipe simmer teapot saucer pantry
      """
    :music => """
      hum key bow gig rap jig drum harp horn oboe tuba song tune band
      piano flute cello banjo choir chord organ tempo
      violin guitar melody rhythm fiddle chorus singer ballad
      """
    :weather => """
      fog sun ice dew wet dry rain snow wind hail mist gale heat gust
      storm cloud frost sleet sunny humid flood
      breeze shower stormy deluge cloudy chilly puddle
      """
    :farm => """
      cow pig hen hay ewe ram barn goat lamb calf corn crop gate bull
      sheep horse wheat straw field fence goose
      farmer donkey stable barley meadow cattle piglet plough
      """
    :garden => """
      bud bee bed pot ivy hoe rose lily iris stem soil lawn weed rake
      tulip daisy poppy petal lilac pansy bloom spade
      orchid violet dahlia crocus pollen trowel nectar
      """
    :railway => """
      van car cab run rail coal line fare stop halt seat
      train track steam coach wagon guard depot smoke
      engine signal ticket tunnel porter driver boiler bridge
      """
    :sail => """
      oar sea bow aft jib bay mast deck hull keel crew port rope knot
      yacht cabin stern ocean wharf cargo chart
      anchor sailor rudder voyage pirate galley vessel island
      """
    :safari => """
      ape gnu cub paw fur den lion mane roar tusk herd jeep prey
      zebra hippo rhino hyena snake pride plain
      monkey baboon jackal impala lizard jungle ranger
      """
    :bakery => """
      bun pie rye jam egg tin cake loaf tart roll oven bake flan
      bread scone flour dough yeast crust icing bagel
      muffin butter pastry cookie eclair waffle sponge
      """
    :castle => """
      axe bow foe war king moat keep lord duke flag wall
      queen crown sword tower lance siege feast
      knight throne shield turret dragon prince jester archer
      """
    :wardrobe => """
      hat cap tie zip hem bib coat sock boot vest belt gown suit shoe
      shirt scarf dress glove skirt jeans cloak
      jacket collar button sleeve blouse sandal pocket mitten
      """
    :paint => """
      red tan hue ink dye art blue pink gold teal navy tint plum
      green brown amber mauve brush easel white
      yellow purple orange indigo violet canvas maroon silver
      """
    :tools => """
      saw axe awl nut peg bit nail bolt file glue rake tape wire
      drill screw plane clamp spade bench lathe
      hammer chisel wrench pliers mallet ladder shovel sander
      """
    :woods => """
      oak elm ash fir yew fox log pine fern moss deer bark twig path
      birch maple acorn cedar beech trunk glade
      willow badger spruce poplar forest timber branch
      """
    :winter => """
      ice ski icy fir log snow cold sled coat thaw fire wool
      frost skate scarf igloo chill holly flake cocoa
      icicle sleigh mitten frozen shiver flurry arctic
      """
    :post => """
      bag box pen ink van wax mail card send seal note sort sack
      stamp queue clerk reply label route scale
      letter parcel packet sender postal string bundle
      """
    :sport => """
      run win bat net lap gym ball goal race team golf jump swim
      medal relay coach score rugby track pitch
      tennis trophy sprint hockey umpire hurdle soccer racket
      """
    :bugs => """
      ant bee fly bug web moth wasp flea worm slug gnat hive wing
      snail aphid midge larva sting swarm
      beetle spider hornet earwig locust cocoon insect weevil
      """
    :camp => """
      map log peg cot mug tent fire hike lake pack rope boot
      trail torch canoe stove flask cabin river
      canvas picnic kettle stream ground summit valley
      """
    :beach => """
      sun sea tan bay dip sand surf pier wave dune gull swim
      beach shell towel shore spade coast cliff
      bucket pebble paddle breeze lotion picnic lagoon
      """
  }
}
