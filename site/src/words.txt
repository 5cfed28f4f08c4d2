aah ace act add ado aft age ago aha ahs aid ail aim air alb ale all amp and ant any ape app apt arc
are ark arm art ash ask asp ate auk ave awe awl axe aye baa bad bag bah ban bap bar bat bay bed bee
beg bet bib bid big bin bio bit boa bob bod bog boo bop bot bow box boy bra bro bud bug bum bun bus
but buy bye cab cad cam can cap car cat cay chi cob cod cog con coo cop cor cot cow cox coy cry cub
cud cue cup cur cut dab dad dam day deb den dew did die dig dim din dip dis doc doe dog don dot dry
dub dud due dug duh dun duo dye ear eat ebb eco eel egg ego eke elf elk ell elm emu end eon era ere
err eta eve ewe eye fab fad fan far fat fax fed fee fen few fey fez fib fig fin fir fit fix flu fly
fob foe fog fop for fox fro fry fun fur gab gad gag gal gap gas gay gee gel gem get gig gin git gnu
gob god goo got gum gun gut guy gym had hag ham has hat haw hay hem hen hep her hew hex hey hic hid
him hip his hit hmm hob hod hoe hog hop hot how hub hue hug huh hum hut ice ick icy ifs ilk ill imp
ink inn ins ion ire irk its ivy jab jag jam jar jaw jay jet jib jig job jog jot joy jug jut keg ken
key kid kin kip kit koi lab lac lad lag lam lap law lax lay lea led lee leg lei let lib lid lie lip
lit lob log loo lop lot low lox lug lux lye mac mad mag man map mar mat maw max may meh men met mew
mic mid mix mob mod mom moo mop mow mud mug mum nab nag nah nap nay net new nib nil nip nit nod nor
not now nth nub nun nut oaf oak oar oat odd ode off oft ohm oho oil old one ooh opt orb orc ore our
out ova owe owl own pad pah pal pan par pat paw pax pay pea pec pee peg pen pep per pet pew phi pic
pie pig pin pip pit pix ply pod pom pop pot pox pro pry psi pub pug pun pup put rad rag raj ram ran
rap rat raw ray rec red ref rep rev rho rib rid rig rim rip rob rod roe rot row rub rue rug rum run
rut rye sac sad sag sap sat saw sax say sea sec see set sew sex she shy sib sic sim sin sip sir sis
sit six ski sky sly sob sod sol son sop sot sow soy spa spy sty sub sue sum sun sup tab tad tag tam
tan tap tar tat tau tax tea tee ten the tho thy tic tie tin tip tis toe tog tom ton too top tor tot
tow toy try tub tug tun tut tux two ugh ump ups urn use vac van vat vee veg vet vex via vie vim vow
wad wag wan war was wax way web wed wee wen wet who why wig win wit wiz woe wok won woo wow wry yak
yam yap yaw yay yea yen yep yes yet yew yin yip yon you yum zag zap zed zen zig zip zit zoo

abed abet able ably abut aced aces ache acid acme acne acre acts adds aeon aero afar agar aged ages
agog ague ahem ahoy aide aids ails aims airs airy ajar akin alas albs ales alga alit ally alms aloe
also alto alum amen amid ammo amok amps anew ankh anon ante anti ants aped apes apex apps apse aqua
arch arcs area aria arid aril arks arms army arts arty ashy asks asps atom atop auks aunt aura auto
avid avow away awed awes awls awns awry axed axes axis axle baas babe baby back bade bags bail bait
bake bald bale balk ball balm band bane bang bank bans baps barb bard bare bark barn bars base bash
bask bass bast bate bath bats bawl bays bead beak beam bean bear beat beau beck beds beef been beep
beer bees beet begs bell belt bend bent berg berm best beta bets bevy bias bibs bide bids bier biff
bike bile bilk bill bind bins bird bite bits blab blah blat bled blew blip blob bloc blog blot blow
blue blur boar boas boat bobs bock bode bods body bogs boil bold bole boll bolt bomb bond bone bong
bony book boom boon boor boos boot bops bore born bosh boss both bots bout bowl bows boxy boys bozo
brad brae brag bran bras brat bray bred brew brie brig brim bros brow brut buck buds buff bugs bulb
bulk bull bump bums bung bunk buns buoy burg burl burn burp burr bury bush busk buss bust busy butt
buys buzz byes byre byte cabs cads cafe cage cake calf call calm came camp cams cane cant cape caps carb
card care carp cars cart case cash cask cast cats cave cays cede cell cent chai chap char chat chaw
chef chew chic chin chip chit chop chow chub chug chum ciao cite city clad clam clan clap claw clay
clef clip clod clog clot cloy club clue coal coat coax cobs cock coda code cods coed cogs coho coif
coil coin coir coke cola cold colt coma comb come cone cons cook cool coop coos coot cope cops copy
cord core cork corn cost cosy cots coup cove cowl cows cozy crab crag cram cred crew crib crop crow
crud crux cube cubs cuds cued cues cuff cull cult cups curb curd cure curl curs curt cusp cuss cute
cuts cyan cyst czar dabs dace dado dads daft dais dale dame damn damp dams dank dare dark darn dart
dash data date daub dawn days daze dead deaf deal dean dear debs debt deck deed deem deep deer deft
defy deli dell demo dens dent deny desk dews dewy dial dice died dies diet digs dike dill dime dims
dine ding dins dint dips dire dirk dirt disc dish disk diss diva dive dock docs dodo doer does doff
dogs dojo dole doll dolt dome done dons doom door dope dork dorm dose doss dost dote doth dots dour
dove down doze dozy drab drag dram drat draw dray dreg drew drey drip drop drub drug drum dual dubs
duck duct dude duds duel dues duet duff duke dull duly dumb dump dune dung dunk duos dupe dusk dust
duty dyad dyed dyer dyes dyke dyne each earl earn ears ease east easy eats eave ebbs echo ecru eddy
edge edgy edit eels egad eggs egos eked ekes elan elks ells elms else emir emit emus ends envy eons
epic eras ergo errs erst espy etch euro even ever eves evil ewer ewes exam exec exit expo eyed eyes
face fact fade fads fail fain fair fake fall fame fang fans fare farm fast fate fats faun faux fava
fawn faze fear feat feds feed feel fees feet fell felt fend fens fern fest feta fete feud fiat fibs
fief fife figs file fill film find fine fink fins fire firm firs fish fist fits five fizz flab flag
flak flan flap flat flaw flax flay flea fled flee flew flex flip flit floe flog flop flow flub flue
flux foal foam fobs foci foes fogs fogy foil fold folk fond font food fool foot fops fora ford fore
fork form fort foul four fowl foxy frag frat fray free fret frog from fuel full fume fund funk furl
furs fury fuse fuss fuzz gads gaff gaga gags gain gait gala gale gall gals game gamy gang gaol gape
gaps garb gash gasp gate gave gawk gawp gaze gear geek gees geez geld gels gems gene gent germ gets
ghee gibe gift gigs gild gill gilt gins gird girl gist gits give glad glam glee glen glib glob glop
glow glue glum glut gnat gnaw gnus goad goal goat gobs gods goer goes gold golf gone gong good goof
goon goop gore gory gosh goth gout gown grab grad gram gran gray grew grey grid grim grin grip grit
grog grok grot grow grub gulf gull gulp gums gunk guns guru gush gust guts guys gyms gyre gyro hack
hags hail hair hake hale half hall halo halt hams hand hang hank hard hare hark harm harp hart hash
hasp hast hate hath hats haul have hawk haws haze hazy head heal heap hear heat heck heed heel heft
heir held hell helm help hemp hems hens herb herd here hero hers hest hewn hews hide hied hies high
hike hill hilt hind hint hips hire hiss hits hive hoar hoax hobo hobs hock hods hoed hoes hogs hold
hole hols holy home hone honk hood hoof hook hoop hoot hope hops horn hose host hour hove howl hubs
hued hues huff huge hugs hulk hull hump hums hung hunk hunt hurl hurt hush husk huts hymn hype hypo
iamb ibex ibis iced ices icky icon idea ides idle idly idol idyl iffy ikon imam imps inch info inks
inky inns into ions iota ires iris irks iron isle itch item jabs jack jade jail jamb jams jape jars
jaws jays jazz jean jeep jeer jeez jell jerk jest jets jibe jibs jigs jilt jinn jinx jive jobs jock
jogs join joke jolt josh jots jowl joys judo jugs jump junk jury just jute juts kale kart keel keen
keep kegs kelp kept kerb keys kick kids kill kiln kilo kilt kind kine king kink kips kiss kite kith
kits kiwi knee knew knit knob knot know kohl labs lace lack lacy lads lady lags laid lain lair lake
lama lamb lame lamp lams land lane lank laps lard lark lash lass last late lath laud lava lave lawn
laws lays laze lazy lead leaf leak lean leap leas lech leek leer lees left legs leis lend lens lent
less lest lets levy lewd liar lice lick lids lied lien lies lieu life lift like lilt lily limb lime
limn limo limp limy line ling link lino lint lion lips lira lisp list lite live load loaf loam loan
lobe lobs loch lock loco lode loft loge logo logs loin loll lone long look loom loon loop loos loot
lope lops lord lore lose loss lost lots loud lout love luau lube luck luff luge lugs lull lump lune
lung lure lurk lush lust lute lynx lyre mace macs made mage magi mags maid mail maim main make male
mall malt mama mana mane mans many maps mare mark marl mars mart mash mask mass mast mate math mats
matt maul maws maxi mayo maze mead meal mean meat meek meet mega meld melt meme memo mend menu meow
mere mesa mesh mess mete mewl mews mica mice mics midi mien miff mild mile milk mill milt mime mind
mine mini mink mint minx mire miso miss mist mite mitt moan moat mobs mock mode mods mojo mold mole
molt moms monk mono mood moon moor moos moot mope mops more morn mosh moss most mote moth moue move
mown mows much muck muds muff mugs mule mull mums murk muse mush musk must mute mutt myth naan nabs
nags nail name nana nano nape naps nary nave navy nays neap near neat neck need neon nerd nest nets news
newt next nibs nice nick nigh nine nips nits nock node nods none nook noon nope norm nose nosh nosy
note noun nova nowt nubs nude null numb nuns nuts oafs oaks oaky oars oath oats obey obit oboe odds
odes odor ogee ogle ogre ohms oils oily oink okay okra oleo olio omen omit once ones only onto onus
onyx oops ooze opal open opts opus oral orbs orca orcs ores oryx orzo ouch ours oust outs oval oven
over owed owes owls owns oxen pace pack pact pads page paid pail pain pair pale pall palm pals pane
pang pans pant papa pare park pars part pass past pate path pats pave pawn paws pays peak peal pear
peas peat peck pecs peed peek peel peep peer pees pegs peke pelf pelt pens pent peon peps perk perm
perp pert peso pest pets pews phat phew pica pick pics pied pier pies pigs pike pile pill pine ping
pink pins pint pipe pips pita pith pits pity plan plat play plea pleb plod plop plot plow ploy plug
plum plus pock pods poem poet poke poky pole poll polo pomp pond pony pool poop poor pope pops pore
pork port pose posh post posy pots pouf pour pout pram prat pray prep prey prig prim prod prom prop
pros prow pubs puce puck puff pugs puke pule pull pulp puma pump punk puns punt puny pupa pups pure
purr push puts putt pyre quad quag quay quid quin quip quit quiz race rack racy rads raft raga rage
rags raid rail rain rake ramp rams rand rang rani rank rant raps rapt rare rasp rate rats rave rays
raze read real ream reap rear redo reds reed reef reek reel refs rein rely rend rent repo reps rest
revs rhea rial ribs rice rich rick ride rids rife riff rift rigs rile rill rime rims rind ring rink
riot ripe rips rise risk rite rive road roam roan roar robe robs rock rode rods roes roil role roll
romp rood roof rook room root rope ropy rose rosy rota rote rots rout roux rove rows rube rubs ruby
ruck rude rued rues ruff rugs ruin rule rump rums rune rung runs runt ruse rush rusk rust ruts ryes
sack sacs safe saga sage sago sags said sail sake sale salt same sand sane sang sank sans saps sari
sash sass sate save sawn saws says scab scam scan scar scat scot scow scud scum seal seam sear seas
seat sect seed seek seem seen seep seer sees self sell semi send sent sere serf sets sewn sews sexy
shad shag shah sham shed shim shin ship shiv shod shoe shoo shop shot show shun shut sibs sick side
sift sigh sign silk sill silo silt sims sine sing sink sins sips sire sirs site sits size skew skid
skim skin skip skis skit skua slab slag slam slap slat slaw slay sled slew slid slim slip slit slob
sloe slog slop slot slow slue slug slum slur smew smog smug smut snag snap snip snit snob snog snot
snow snub snug soak soap soar sobs sock soda sods sofa soft soil sold sole solo some song sons soon
soot sops sore sort sots souk soul soup sour sown sows soya spam span spar spas spat spay spec sped
spew spin spit spiv spot spry spud spun spur stab stag star stay stem step stet stew stir stop stow
stub stud stun subs such suck suds sued sues suet suit sulk sumo sums sung sunk suns sups sure surf
swab swam swan swap swat sway swig swim swum sync tabs tack taco tact tads tags tail take talc tale
talk tall tame tamp tams tang tank tans tape taps tare tarn taro tarp tars tart task tats taut taxi
teak teal team tear teas teat tech teed teem teen tees tell temp tend tens tent term tern test text
than that thaw thee them then they thin this thou thru thud thus tick tics tide tidy tied tier ties
tiff tile till tilt time tine ting tins tint tiny tips tire toad toed toes toff tofu toga togs toil
told toll tomb tome toms tone tong tons took tool toon toot tope tops tore torn tors tort tosh toss
tote tots tour tout town tows toys trad tram trap tray tree trek trey trig trim trio trip trod trot
true trug tsar tuba tube tubs tuck tuff tuft tugs tuna tune tuns turf turn tush tusk tuts tutu twas
twee twig twin twit twos tyke type typo tyre udon ugly ulna umps undo unit unto upon urea urge urns
used user uses vacs vain vale vamp vane vans vape vary vase vast vats veal veer veil vein veld vend
vent verb very vest veto vets vial vibe vice vied vies view vile vine vino viol visa vise vita void
vole volt vote vows wack wade wadi wads waft wage wags waif wail wait wake wale walk wall wand wane
want ward ware warm warn warp wars wart wary wash wasp wast watt wave wavy waxy ways weak weal wean
wear webs weds weed week ween weep weft weir weld well welt wend went wept were west wets wham whap
what whee when whet whey whim whip whir whit whiz whoa whom whop wick wide wife wigs wild wile will
wilt wily wimp wind wine wing wink wins wipe wire wiry wise wish wisp wist with wits woes woke woks
wold wolf womb wont wood woof wool woos word wore work worm worn wort wove wows wrap wren writ yaks yams
yang yank yaps yard yarn yawl yawn yaws yeah year yell yelp yeti yews yips yoga yogi yoke yolk yore
your yowl yuan yuck yule yurt zany zaps zeal zeds zero zest zeta zinc zing zips ziti zits zone zoom
zoos

aback abaft abase abash abate abbey abbot abets abhor abide abler abode abort about above abuse
abuts abuzz abyss ached aches acids acing acorn acres acrid acted actor acute adage adapt added
adder addle adept adieu admin admit adobe adopt adore adorn adult aegis aeons affix afire afoot
afoul after again agape agate agave agent agile aging aglow agony agree ahead aided aider aides
ailed aimed aioli aired aisle alarm album alder alert algae algal alias alibi alien align alike
alive allay alley allot allow alloy aloes aloft aloha alone along aloof aloud alpha altar alter
altos amass amaze amber ambit amble amend amens amigo amino amiss amity among amour ample amply
amuse anent angel anger angle angry angst anime anion anise ankle annex annoy annul anode anted
antes antic antsy anvil aorta apace apart aphid aping apnea apple apply apron apses aptly arbor
arced ardor areas arena argon argot argue arias arise armed armor aroma arose arras array arrow
arson artsy ascot ashen ashes aside asked asker askew aspen aspic assay asset aster astir atilt
atlas atoll atoms atone atria attic audio audit auger aught augur aunts aunty aural auras autos
avail avast avert avian avoid avows await awake award aware awash awful awing awoke axial axing
axiom axles azure baaed babes backs bacon badge badly bagel baggy bails bairn baits baize baked
baker bakes baled bales balks balls balms balmy balsa banal bands bandy banes bangs banjo banks
barbs bards bared barer bares barge barks barmy barns baron basal based baser bases basic basil
basin basis basks baste batch bathe baths batik baton batty bawdy bawls bayed bayou beach beads
beady beaks beams beano beans beard bears beast beats beaut bedew beech beefs beefy beeps beers
beets befit befog began begat beget begin begun beige being belch belie belle bells belly below
belts bench bends bento beret berry berth beryl beset besom bests betas betel bevel bible bicep
bided bides bidet bight bigot bijou biked biker bikes bilge bilks bills billy binds binge bingo
biome biota biped birch birds birth bison biter bites bitsy bitty blabs black blade blame bland
blank blare blase blast blaze bleak bleat bleed bleep blend bless blest blimp blind blini blink
blips bliss blitz bloat blobs block blocs blogs bloke blond blood bloom blots blown blows bluer
blues bluff blunt blurb blurs blurt blush board boars boast boats bobby boded bodes bogey boggy
bogus boils bolas boles bolts bolus bombs bonce bonds boned bones bongo bonny bonus booby booed
books booms boons boors boost booth boots booty booze borax bored borer bores borne boron bosom
bossy bosun botch bough boule bound bouts bowed bowel bower bowls boxed boxer boxes brace brads
brags braid brain brake brand brant brash brass brats brave bravo brawl brawn brays bread break
bream breed breve brews briar bribe brick bride brief brigs brims brine bring brink briny brisk
broad broil broke brood brook broom broth brown brows bruin brunt brush brute bucks buddy budge
buffs buggy bugle build built bulbs bulge bulks bulky bulls bully bumps bumpy bunch bungs bunks
bunny buoys burly burns burnt burps burro burrs burst bused buses bushy busks busts butte butts
buxom buyer bylaw byres bytes byway cabal cabby caber cabin cable cacao cache cacti caddy cadet
cadge cadre cafes caged cages cagey cairn caked cakes calla calls calms calve camel cameo camps
campy canal candy caned canes canny canoe canon canst canto cants caped caper capes capon carat
carbs cards cared carer cares caret cargo carob carol carom carps carry carts carve cased cases
casks caste casts catch cater catty caulk cause caved caves cavil cease cedar ceded cedes cello
cells cents chafe chaff chain chair chalk champ chant chaos chaps chard charm chars chart chary
chase chasm chats cheap cheat check cheek cheep cheer chefs chert chess chest chews chewy chick
chide chief child chili chill chime chimp china chine chino chins chips chirp chits chive chock
choir choke chomp chops chord chore chose chuck chugs chump chums chunk churl churn chute cider
cigar cinch circa cited cites civet civic civil clack clade claim clamp clams clang clank clans
claps clash clasp class claws clays clean clear cleat clefs cleft clerk click cliff climb clime
cling clink clips cloak clock clods clogs clone close cloth clots cloud clout clove clown cloys
clubs cluck clued clues clump clung coach coals coast coati coats cobra cocks cocoa codas coded
coder codes coifs coils coins cokes colas colds colic colon color colts comas combo combs comer
comes comet comfy comic comma conch condo coned cones conga conic cooed cooks cools coops coots
coped copes copra copse coral cords cored corer cores corgi corks corns corny corps costs couch
cough could count coupe coups court coven cover coves covet cowed cower cowls coxed coxes coyly
coypu crabs crack craft crags cramp crams crane crank crash crass crate crave crawl craze crazy
creak cream credo creed creek creel creep crepe crept cress crest crews cribs crick cried crier
cries crime crimp crisp croak crock croft crone crony crook croon crops cross croup crowd crown
crows crude cruel cruet crumb crush crust crypt cubed cubes cubic cubit cuffs cuing culls cults
cumin cupid cuppa curbs curds cured cures curia curio curls curly curry curse curve curvy cushy
cusps cuter cutie cycle cynic cysts czars daddy daffy daily dairy daisy dales dally dames damns
damps dance dandy dared dares darns darts dated dates datum daubs daunt dawns dazed dazes deals
dealt deans dears death debar debit debts debug debut decaf decal decay decks decor decoy decry
deeds deems defer deify deign deism deist deity delay delis dells delta delve demon demos demur
denim dense dents depot depth derby desks deter deuce devil dhole dials diary diced dices dicey
diets digit dikes dimes dimly dined diner dines dingo dings dingy dinky diode direr dirge dirty
disco discs disks ditch ditsy ditto ditty divan divas dived diver dives divot dizzy docks dodge
dodgy dodos doers doest dogma doily doing doled doles dolls dolly dolts domed domes donor donut
dooms doors doped dopes dopey dorms dosed doses doted dotes dotty doubt dough douse doves dowdy
dowel dower downs downy dowry dowse doyen dozed dozen dozer dozes draft drags drain drake drama
drams drank drape drawl drawn draws drays dread dream dregs dress dried drier dries drift drill
drily drink drips drive droid droll drone drool droop drops dross drove drown drugs druid drums
drunk drupe dryad dryer dryly ducal ducat duchy ducks ducts dudes duels duets dukes dulls dully
dummy dumps dumpy dunce dunes dunks duped dupes duple dusky dusts dusty dutch duvet dwarf dwell
dwelt dyers dying dykes eager eagle eared earls early earns earth eased easel eases eaten eater
eaves ebbed ebony edema edged edger edges edict edify edits educe eerie egged egret eider eight
eject eking eland elans elate elbow elder elect elegy elfin elide elite elope elude elven elver
elves email embed ember emcee emend emery emits emoji emote empty enact ended endow endue enema
enemy enjoy ennui enrol ensue enter entry envoy epics epoch epoxy equal equip erase erect erode
erred error erupt essay ester ether ethic ethos etude euros evade evens event every evict evils
evoke ewers exact exalt exams excel execs exert exile exist exits expel expos extol extra exude
exult eying eyrie fable faced faces facet facts faded fades faery fails faint fairs fairy faith
faked faker fakes fakir falls false famed fancy fangs farad farce fared fares farms fasts fatal
fated fates fatty fault fauna fauns favor fawns faxed faxes fazed fazes fears feast feats fecal
feeds feels feign feint fells felon felts femur fence fends feral ferns ferny ferry fests fetal
fetch feted fetes fetid fetus feuds fever fewer fiats fiber fibre fiefs field fiend fiery fifes
fifth fifty fight filch filed filer files filet fills filly films filmy filth final finch finds
fined finer fines finis fiord fired fires firms first fishy fists fitly fiver fives fixed fixer
fixes fizzy fjord flack flags flail flair flake flaky flame flank flans flaps flare flash flask
flats flaws flays fleas fleck flees fleet flesh flick flier flies fling flint flips flirt flits
float flock floes flogs flood floor flops flora floss flour flout flown flows flues fluff fluid
fluke flume flung flunk flush flute flyer foals foams foamy focal focus fogey foggy foils foist
folds folio folks folly fonts foods fools foray force fords forge forgo forks forms forte forth
forts forty forum fouls found fount fours fowls foxed foxes foyer frail frame franc frank fraud
frays freak freed freer frees fresh frets friar fried frier fries frill frisk fritz frizz frock
frogs frond front frost froth frown froze fruit fryer fudge fuels fugue fully fumed fumes funds
fungi funky funny furls furor furry furze fused fuses fussy fusty fuzzy gable gaffe gaffs gaily
gains gaits galas gales galls gamed gamer games gamma gamut gangs gaols gaped gapes garbs gases gasps
gassy gated gates gator gaudy gauge gaunt gauze gauzy gavel gawks gawky gazed gazes gears gecko
geeks geeky geese genes genet genie genii genre gents genus geode germs ghost ghoul giant gibes
giddy gifts gilds gills girds girls girly girth given giver gives gizmo glade gland glare glass
glaze gleam glean glens glide glint glitz gloat globe globs gloom glory gloss glove glows glued
glues gluey gluts glyph gnarl gnash gnats gnaws gnome goads goals goats godly goers going golds
golem golfs golly goner gongs goods goody gooey goofs goofy goons goose gored gores gorge gorse
gouda gouge gourd gowns grabs grace grade grads graft grail grain grams grand grans grant grape
graph grasp grass grate grave gravy grays graze great greed green greet greys grids grief grill
grime grimy grind grins gripe grips grist grits groan groat groin groom grope gross group grout
grove growl grown grows grubs gruel gruff grunt guano guard guava guess guest guide guild guile
guilt guise gulag gulch gulfs gulls gully gulps gumbo gummy guppy gurus gushy gusto gusts gusty
gutsy habit hacks haiku hails hairs hairy hakes halls halos halts halve hands handy hangs hanks
haply happy hardy hared harem hares harks harms harps harpy harry harsh harts haste hasty hatch
hated hater hates hauls haunt haven haves havoc hawks hazel hazes heads heady heals heaps heard
hears heart heath heats heave heavy hedge heeds heels hefts hefty heirs heist helix hello hells
helms helps hence henna herbs herds heron hertz hewed hewer hexed hexes hider hides highs hiked
hiker hikes hills hilly hilts hinds hinge hints hippo hippy hired hires hitch hived hives hoard
hoars hoary hobby hobos hocks hoist hokey holds holed holes holly homed homer homes homey honed
hones honey honks honor hooch hoods hooey hoofs hooks hooky hoops hoots hoped hopes horde horns
horse hosed hoses hosta hosts hotel hotly hound hours house hovel hover howdy howls hubby huffs
huffy huger hulks hulls human humid humor humph humps humus hunch hunks hunky hunts hurls hurry
hurts husks husky hutch hydra hyena hymns hyped hyper hypes ichor icier icily icing icons ideal
ideas idiom idiot idled idler idles idols idyll igloo image imago imbue impel imply inane inapt
inbox incur index indie inept inert infer infix infra ingot inked inlay inlet inner input inset
intel inter intro inure ionic iotas irate irked irons irony isles islet issue itchy items ivied
ivies ivory jacks jaded jades jails jambs jammy jaunt jazzy jeans jeeps jeers jelly jenny jerks
jerky jests jetty jewel jibes jiffy jilts jived jives jocks joins joint joist joked joker jokes
jokey jolly jolts joust jowls judge juice juicy jumbo jumps jumpy junks junta juror kappa kaput
karat karma kayak kazoo kebab keels keeps kefir kendo kerbs ketch keyed khaki kicks kiddo kills
kilns kilos kilts kinds kings kinks kinky kiosk kites kitty kiwis knack knave knead kneed kneel
knees knell knelt knife knits knobs knock knoll knots known knows koala kooky korma krill kudos
label labor laced lacer laces lacks laden ladle lager laird lairs laity lakes lamas lambs lamed
lamer lames lamps lanai lance lands lanes lanky lapel lapis lapse larch lards lardy large largo
larks larva laser lasso lasts latch later latex lathe laths latte lauds laugh lawns laxer layer
lazed lazes leach leads leafs leafy leaks leaky leans leant leaps leapt learn lease leash least
leave ledge leech leeks leers leery lefts lefty legal leggy legit lemma lemon lemur lends lento
leper levee level lever liana liane liars libel licks liege liens lifer lifts light liked liken
likes lilac lilts limbo limbs limes limit limos limps lined linen liner lines lingo links lions
lipid liras lisle lisps lists liter lithe litre lived liven liver lives livid llama loads loafs
loamy loans loath lobby lobed lobes local locks locum locus lodes lodge lofts lofty logic login
logos loins lolls lolly loner longs looks looms loons loony loops loopy loose loots loped lopes
lords lorry loser loses lotto lotus loupe louse lousy louts loved lover loves lowed lower lowly
loyal lucid lucky lucre luges lulls lumen lumps lumpy lunar lunch lunge lungs lupin lupus lurch
lured lures lurid lurks lusts lusty lutes lying lymph lyres lyric macaw maces macho macro madam
madly mafia mages magic magma maids mails maims mains maize major maker makes males malls malts
mamas mamba mambo maned manes manga mange mango mangy mania manic manly manna manor manse manta
maple march mares marks marry marsh marts masks mason masts match mated mater mates matey maths
matte mauls mauve maven maxim maybe mayor mazes meads meals mealy means meant meany meats meaty
mecca medal media medic meets melds melee melon melts memes memos mends menus meows mercy merge
merit merry mesas messy metal meted meter metre metro mewed micro midge midst miens might milch
miler miles milks milky mills mimed mimes mimic mince minds mined miner mines minim minis minks
minor mints minty minus mired mires mirth miser mists misty miter mites mitre mitts mixed mixer
mixes moans moats mocha mocks modal model modem modes mogul moire moist molar molds moldy moles
molly molts mommy money monks month moods moody mooed moons moors moose moots moped mopes moral
moray morel morns moron morph mossy motel motes motet moths motif motor motto mould moult mound
mount mourn mouse mousy mouth moved mover moves movie mowed mower mucks mucky mucus muddy muffs
muggy mulch mules mulls mummy munch mural murky mused muses mushy music musky musts musty muted mutes
mutts myrrh myths nabob nacho nacre nadir naiad nails naive naked named names nanny naped napes
nappy nasal nasty natal natch natty naval navel naves nears neath necks needs needy neigh nerds
nerdy nerve nervy nests never newel newer newly newsy newts nexus nicer niche nicks niece nifty
night nines ninja ninny ninth nippy niter nitre nitro noble nobly nodal nodes noise noisy nomad
nonce nooks noons noose norms north nosed noses nosey notch noted notes nouns novas novel nudes
nudge numbs nurse nutty nylon nymph oaken oared oases oasis oaten oaths obese obeys oboes occur
ocean ocher ochre octal octet odder oddly odium odors odour offal offed offer often ogled ogler
ogles ogres oiled oiler oinks okapi okays olden older oldie olive omega omens omits onion onset
oomph oozed oozes opals opens opera opine opium opted optic orals orate orbit orcas order organ
oriel osier other otter ought ounce ousel ousts outdo outed outer outgo outre outro ouzel ovals
ovary ovate ovens overs overt ovine ovoid owing owlet owned owner oxbow oxide ozone paced pacer
paces packs pacts paddy padre paean pagan paged pager pages pails pains paint pairs paled paler
pales palls palms palsy panda panel panes pangs panic pansy panto pants papal papas paper parch
pared parer pares parka parks parry parse parts party pasta paste pasts pasty patch pates paths
patio patsy patty pause paved paver paves pawed pawns payee payer peace peach peaks peaky peals
pearl pears peats peaty pecan pecks pedal peeks peels peeps peers peeve pekoe pelts penal pence
penne penny peons peony peppy perch peril perks perky perms pesky pesos pesto pests petal petty phase
phial phlox phone phony photo piano picks picky piece piers piety piggy pikes pilaf piled piles
pills pilot pinch pined pines piney pings pinks pinky pinto pints pious piped piper pipes pipit
pique piste pitas pitch pithy pitta pivot pixel pixie pizza place plaid plain plait plane plank
plans plant plash plate plays plaza plead pleas pleat plebe plebs plied plies plods plonk plops
plots plows ploys pluck plugs plumb plume plump plums plunk plush poach podgy poems poesy poets
point poise poked poker pokes polar poled poles polio polka polls polyp ponds pooch pools popes
poppy porch pored pores porgy ports posed poser poses posit posse posts potty pouch pound pours
pouts pouty power prams prank prate prawn prays preen preps press preys price prick pride pried
pries prigs prime primp print prion prior prise prism privy prize probe prods prole proms prone
prong proof props prose prosy proud prove prowl prows proxy prude prune psalm psych pucks pudgy
puffs puffy pukes pulls pulps pulpy pulse pumas pumps punch punks punts pupae pupil puppy puree
purer purge purrs purse pushy putts putty pygmy pylon pyres quack quads quaff quail quake qualm
quark quart quash quasi quays queen queer quell query quest queue quick quids quiet quiff quill
quilt quips quirk quite quits quoin quoit quota quote quoth rabbi rabid raced racer races racks
radar radii radio radon rafts raged rages raids rails rains rainy raise rajah raked raker rakes
rally ramen ramps ranch randy range rangy ranks rants rapid rarer rasps raspy rated rater rates
ratio ratty raved ravel raven raver raves rawer rayon razed razes razor reach react reads ready
realm reams reaps rearm rears rebar rebel rebid rebus rebut recap recce recto recur recut redid
redos reeds reedy reefs reeks reels reeve refer refit regal rehab reify reign reins relax relay
relet relic relit remap remit remix renal rends renew rents repay repel reply repot reran rerun
resat reset resin resit rests retch retie retro retry reuse revel revue rheas rheum rhino rhyme
riced ricer rices ricks rider rides ridge riffs rifle rifts right rigid rigor riled riles rimes
rinds rings rinks rinse riots ripen riper risen riser rises risks risky rites ritzy rival river
rivet roach roads roams roans roars roast robed robes robin robot rocks rocky rodeo rogue roles
rolls roman romps rondo roods roofs rooks rooms roomy roost roots roped roper ropes ropey roses
rosin rotas rotor rouge rough round rouse route routs roved rover roves rowan rowdy rowed rowel
rower royal ruddy ruder ruffs rugby ruing ruins ruled ruler rules rumba rumor rumps runes rungs
runic runny runts rupee rural ruses rusts rusty saber sable sabre sacks sadly safer safes sagas
sager sages sahib sails saint sakes salad sales sally salon salsa salts salty salve salvo samba
sands sandy saner sappy saris sassy satay sated sates satin satyr sauce saucy sauna saute saved
saver saves savor savoy savvy sawed scabs scald scale scalp scaly scamp scams scans scant scare
scarf scarp scars scary scene scent scion scoff scold scone scoop scoot scope score scorn scots
scour scout scowl scows scram scrap scree screw scrim scrip scrub scrum scuba scuds scuff scull
seals seams seamy sears seats sects sedan sedge seeds seedy seeks seems seeps seers segue seine
seize sells semis sends senna sense sepal sepia serfs serge serif serum serve servo setup seven
sever sewed sewer sexes shack shade shady shaft shahs shake shaky shale shall shalt shame shams
shank shape shard share shark sharp shave shawl sheaf shear sheds sheen sheep sheer sheet sheik
shelf shell shied shier shies shift shill shims shine shins shiny ships shire shirk shirt shoal
shock shoed shoes shone shook shoos shoot shops shore shorn short shots shout shove shown shows
showy shred shrew shrub shrug shuck shuns shunt shush shuts shyer shyly sided sides sidle siege
sieve sifts sighs sight sigma signs silks silky sills silly silos silts silty since sines sinew
singe sings sinks sinus sired siren sires sisal sissy sitar sited sites sixes sixth sixty sized
sizer sizes skate skeet skein skews skids skied skier skies skiff skill skimp skims skins skint
skips skirt skits skive skulk skull skunk slabs slack slags slain slake slams slang slant slaps
slash slate slats slave slays sleds sleep sleet slept slews slice slick slide slier slime slims
slimy sling slink slips slits slobs sloes slogs sloop slope slops slosh sloth slots slows slugs
slump slums slung slunk slurp slurs slush slyer slyly smack small smart smash smear smell smelt
smile smirk smite smith smock smoke smoky smote snack snafu snags snail snake snaky snaps snare
snarl sneak sneer snide sniff snipe snips snobs snoop snore snort snout snows snowy snubs snuck
snuff soaks soaps soapy soars sober socks sodas sofas soggy soils solar soled soles solid solos
solve sonar songs sonic sonny sooth sooty soppy sorer sores sorry sorts souls sound soups soupy
sours souse south sowed sower space spade spake spams spank spans spare spark spars spasm spate
spats spawn spays speak spear speck specs speed spell spelt spend spent spews spice spicy spied
spiel spies spike spiky spill spilt spine spins spiny spire spite spits splat splay split spoil
spoke spoof spook spool spoon spoor spore sport spots spout sprat spray spree sprig spuds spume
spunk spurn spurs spurt squad squat squib squid stabs stack staff stage stags staid stain stair
stake stale stalk stall stamp stand stank stare stark stars start stash state stave stays stead
steak steal steam steed steel steep steer stein stele stems steno stent steps stern stews stick
sties stiff stile still stilt sting stink stint stirs stoat stock stoic stoke stole stoma stomp
stone stony stood stook stool stoop stops store stork storm story stout stove stows strap straw
stray strep strew stria strip strop strum strut stubs stuck studs study stuff stump stung stunk
stuns stunt style suave sucks sudsy suede sugar suing suite suits sulks sulky sully sumac sunny
sunup super surer surfs surge surly sushi sutra swabs swain swale swami swamp swank swans swaps
sward swarm swash swath swats sways swear sweat swede sweep sweet swell swept swift swigs swill
swims swine swing swipe swirl swish swoon swoop sword swore sworn swung sylph syncs synod syrup
tabby table taboo tabor tacit tacks tacky tacos taffy taiga tails taint taken taker takes tales
talks tally talon tamed tamer tames tamps tango tangs tangy tanks tansy tapas taped taper tapes
tapir tardy tares tarns taros tarot tarps tarry tarsi tarts taser tasks taste tasty tater tatty
taunt taupe tawny taxed taxes taxis teach teals teams tears teary tease teats teddy teems teens
teeny teeth tells telly tempi tempo temps tempt tench tends tenet tenon tenor tense tenth tents tepee
tepid terms terns terra terry terse tests testy tetra texts thane thank thaws theft their theme
there these theta thick thief thigh thine thing think thins third thong thorn those three threw
throb throe throw thrum thuds thumb thump thyme tiara tibia ticks tidal tided tides tiers tiffs
tiger tight tilde tiled tiler tiles tills tilth tilts timed timer times timid tines tinge tinny
tints tipsy tired tires titan tithe title tizzy toads toady toast today toddy togas toile toils
token tolls tombs tomes tonal toned toner tones tongs tonic tonne tools tooth toots topaz toper
topic toque torch torso torte torts torus total toted totem toter totes touch tough tours touts
towed towel tower towns toxic toxin toyed trace track tract trade trail train trait tramp trams
traps trash trawl trays tread treat treed trees treks trend tress triad trial tribe trice trick
tried trier tries trike trill trims trine trios tripe trips trite troll troop trope troth trots
trout trove truce truck trued truer truly trump trunk truss trust truth tryst tsars tubas tubby
tubed tuber tubes tucks tufts tulip tulle tummy tumor tunas tuned tuner tunes tunic tuple turbo
turfs turns tusks tutor tutus twain twang tweak tweed tweet twice twigs twill twine twins twirl
twist twits twixt tying tykes typed types typos tyres udder ulcer ulnar ultra umami umber umbra
unarm unary unbar uncap uncle uncut under undid undue unfed unfit unify union unite units unity
unlit unmet unpin unset untie until unwed unzip upend upped upper upset urban urged urges urine
usage users usher using usual usurp usury utter uvula vague vales valet valid valor value valve
vamps vaned vanes vapid vapor vases vault vaunt veers vegan veils veins veiny veldt velum venal
vends venom vents venue verbs verge verse verso verve vests vetch vexed vexes vials viand vibes
vicar vices video views vigil vigor viler villa vines vinyl viola viols viper viral virus visas
vises visit visor vista vital vivid vixen vocal vodka vogue voice voids voila voile voles volts
vomit voted voter votes vouch vowed vowel vying wacky waded wader wades wadis wafer wafts waged
wager wages wagon waifs wails waist waits waive waked waken waker wakes wales walks walls waltz
wands waned wanes wanly wants wards wares warms warns warps warts warty washy wasps waste watch
water watts waved waver waves waxed waxen waxes weald weals weans wears weary weave wedge weeds
weedy weeks weeny weeps weepy weigh weird weirs welch welds wells welsh welts wench wends wetly
whack whale wharf wheat wheel whelk whelm whelp where whets which whiff while whims whine whiny
whips whirl whirs whisk whist white whizz whole whoop whorl whose wicks widen wider widow width
wield wight wilds wiles wills wilts wimps wimpy wince winch winds windy wined wines wings winks wiped
wiper wipes wired wires wiser wisps wispy witch witty wives woken wolfs woman wombs women wonky
woods woody wooed wooer woofs wools wooly woozy words wordy works world worms wormy worry worse
worst worth would wound woven wrack wraps wrath wreak wreck wrens wrest wring wrist write writs
wrong wrote wrung wryly xenon yacht yahoo yanks yards yarns yawls yawns yearn years yeast yells
yelps yeses yetis yield yikes yodel yogis yoked yokes yolks young yours youth yowls yucca yucky
yummy yurts zebra zeros zests zesty zilch zings zingy zippy zonal zoned zones zooms

abacus abased abases abated abates abbeys abbots abhors abided abides abject ablaze aboard abodes
aborts abound abroad abrupt abseil absent absorb absurd abused abuses acacia accede accent accept
access accord accost accrue accuse acetic aching acidic acorns acquit across acting action active
actors actual acuity acumen adages adapts adders addict adding adepts adhere adjoin adjure adjust
admire admits adobes adopts adored adorer adores adorns adrift adroit adsorb adults advent adverb
advert advice advise aerate aerial affair affect affirm afford afield aflame afloat afraid afresh
agates agaves ageing ageism ageist agency agenda agents aghast agleam agouti agreed agrees aiding
ailing aiming airbag airbed airier airily airing airman airmen airway aisles akimbo alarms albeit
albino albums alcove alders alerts alibis aliens alight aligns alkali allays allege alleys allied
allies allots allows alloys allude allure almond almost alpaca alpine altars alters alumni always
amazed amazes ambled ambles ambush amends amidst amoeba amoral amount ampere ampler amulet amused
amuses analog anchor anemia anemic angels angers angina angled angler angles angora animal animus
anions ankles anklet annals anneal annexe annoys annual annuls anodes anoint anorak answer anthem
anther antics antler anvils anyhow anyone anyway aortas apathy aphids apiary apiece aplomb apogee
appall appeal appear append apples aprons arable arbors arbour arcade arcane arched archer arches
archly arcing arctic ardent ardour arenas argent argued argues aright arisen arises armada armful
armies arming armlet armors armory armour armpit aromas around arouse arrant arrays arrear arrest
arrive arrows artery artful artier artist ascend ascent ashier ashore ashram asking aslant asleep
aspect aspens aspire assail assays assent assert assess assets assign assist assize assort assume
assure astern asters asthma astral astray astute asylum atolls atomic atonal atoned atones atrium
attach attack attain attend attest attics attire attune auburn audios audits augers augurs augury
august auntie aurora author autism autumn avails avatar avenge avenue averse averts aviary avidly
avocet avoids avowal avowed awaits awaked awaken awakes awards aweigh awhile awning awoken axioms
azalea baaing babble babies baboon backed backer backup badged badger badges baffle bagels bagful
bagged bailed bailer bairns baited bakers bakery baking balder baleen balers baling balked ballad
balled ballet ballot balsam bamboo banana banded bandit banged banger bangle banish banjos banked
banker banned banner bantam banter banyan baobab barbed barbel barber barely barest barged barges
baring barium barked barker barley barman barons barony barque barred barrel barren barrow barter
basalt basely basest bashed bashes basics basing basins basked basket basque basset basted bastes
bathed bather bathes batiks batons batted batten batter battle bauble bawled baying bayous bazaar
beacon beaded beadle beagle beaked beaker beamed beamer beanie beards bearer beasts beaten beater
beauty beaver becalm became beckon become bedbug bedded bedeck bedlam bedpan bedsit beeped beetle
befall befell befits before befoul begets beggar begged begins begone behalf behave behead beheld
behest behind behold beings belfry belied belief belies belles bellow belong belted beluga bemoan
bemuse bender benign benumb berate bereft berets berths beryls beside besoms bested bestir bestow
betake betide betray better bevels bevies bewail beware beyond biased biases bibles biceps bicker
bidden bidder bidets biding bigamy bigger bights bigots bigwig bikers biking bikini bilged bilges
bilked billed billet billow binary binder binged binges binned biomes bionic biopic biopsy biotic
bipeds birdie births bisect bishop bisque bistro biters biting bitten bitter blades blamed blames
blanch blanks blared blares blasts blazed blazer blazes blazon bleach bleary bleats bleeds bleeps
blench blends blight blimps blinds blinks blithe blocks blokes blonde blonds bloods bloody blooms
blotch blouse blower blowsy bluest bluffs bluish blunts blurbs blurry blurts boards boasts boated
boater bobbed bobbin bobble bobcat bodega bodice bodies bodily boding boffin bogged boggle boiled
boiler bolder boldly bolero bolted bombed bomber bonbon bonded bongos bonier boning bonito bonnet
bonsai booger boogie booing booked bookie boomed boosts booted bootee booths boozed boozer boozes
bopped borage borate border boreal borers boring bornes borrow bosoms bossed bosses botany bother
bottle bottom boughs bought bounce bouncy bounds bounty bovine bowels bowers bowing bowled bowler
bowman boxcar boxers boxing boyish braced bracer braces braids brains braise braked brakes branch
brands brandy brassy braved braver braves bravos brawls brawny brayed brazen breach breads breaks
breams breast breath breech breeds breeze breezy brewed brewer briars bribed bribes bricks bridal
brides bridge bridle briefs bright brined brines brings brinks broach brogue broils broken broker
bronco bronze brooch broods broody brooks brooms broths browns browse bruise brunch brunts brutal
brutes bubble bubbly bucked bucket buckle budded budged budges budget budgie buffed buffer buffet
bugged bugler bugles builds bulged bulges bulked bullet bumble bummer bumped bumper bundle bungee
bungle bunion bunked bunker buoyed burble burden bureau burger burgle burial buried buries burlap
burned burner burped burros burrow bursar bursts burton busboy bushed bushel bushes busied busier
busies busily busing busked busker busted buster bustle butane butler butted butter buttes button
buyers buying buyout buzzed buzzer buzzes bygone bylaws byline bypass byways byword cabals cabana
cabins cabled cables cacaos cached caches cachet cackle cactus caddie cadets cadger cadres caftan
cagier cagily caging caiman cairns cajole caking calico called caller callow callus calmed calmer
calmly calves camber camels cameos camera camped camper campus canals canape canard canary cancan
cancel cancer candid candle candor canine caning canker cannon cannot canoed canoes canons canopy
canter canton cantor cantos canvas canyon capers capful capons capped captor carafe carats carbon
carboy carded career carers caress carets caries caring carnal carobs carols carpal carped carpel
carpet carrel carrot carted cartel carter carton carved carver carves casein cashed cashes cashew
casing casino casket cassia caster castes castle castor casual catchy caters catgut cation catkin
catnap catnip catsup cattle caucus caught causal caused causes caveat cavern caviar cavils caving
cavity cavort ceased ceases cedars ceding celery cellar cellos cement censer censor census center
centre cereal cerise cervix chafed chafes chains chairs chaise chalet chalks chalky champs chance
chancy change chants chapel charge charms charts chased chaser chases chasms chaste chatty cheats
checks cheeks cheeky cheeps cheers cheery cheese cheesy cheque cherry cherub chests chesty chewed
chicks chided chides chiefs chilis chilli chills chilly chimed chimes chimps chintz chirps chirpy
chisel chitin chives choice choirs choked choker chokes chomps choose choosy choppy choral chords
chores chorus chosen chrome chubby chucks chukka chummy chumps chunks chunky church churls churns
chutes cicada ciders cigars cinder cinema cipher circle circus cirrus cities citing citric citron
citrus civets civics clacks claims clammy clamor clamps clangs clanks claret clasps classy clause
clawed clayey cleans clears cleats cleave clefts clench clergy cleric clerks clever cliche clicks
client cliffs climax climbs climes clinch clings clingy clinic clinks clique cloaks cloche clocks cloned
clones closed closer closes closet clothe cloths clouds cloudy clouts cloven clover cloves clowns
clucks cluing clumps clumpy clumsy clunky clutch coarse coasts coated coaxed coaxes cobalt cobble
cobnut cobras cobweb coccyx cocked cockle cocoas cocoon coddle coders codger codify coding coerce
coffee coffer coffin cogent cognac cohere cohort coiled coined colder coldly collar collie colons
colony colors colour column combat combed combos comedy comely comets comfit comics coming commas
commit common compel comply concur condor condos confer congas conger coning conker conned consul
convex convey convoy cooing cooked cooker cookie cooled cooler coolly cooped cooper copied copier
copies coping copped copper copses corals corbel corded cordon corgis coring corked cornea corner
cornet corona corpse corpus corral corset cortex cosier cosily cosine cosmic cosmos cosset costly
cotter cotton cougar coughs counts county coupes couple coupon course courts cousin covens covers
covert covets coward cowboy cowers cowing cowpat cowrie coxing coyote cozier cozily crabby cracks
cradle crafts crafty craggy cramps craned cranes cranks cranky cranny crated crater crates cravat
craved craven craves crawls crayon crazed crazes creaks creaky creams creamy crease create creche
credit credos creeds creeks creels creeps creepy creole crepes crests crewel criers crikey crimed
crimes crimps cringe cripes crises crisis crisps crispy critic croaks croaky crocks crocus crofts
crones crooks croons crotch crouch crowds crowed crowns cruder cruets cruise crumbs crumby crummy
crunch crusts crusty crutch crying crypts cubing cubism cubist cubits cuckoo cuddle cuddly cudgel
cuffed culled cupful cupola cupped curacy curate curbed curdle curfew curing curios curled curler
curlew cursed curses cursor curtly curtsy curved curves cussed cusses custom cutest cutesy cutler
cutlet cutoff cutout cutter cyborg cycled cycles cyclic cygnet cymbal cynics cypher dabbed dabble
dactyl dagger dahlia dainty damage damask dammed damned damped dampen damper damply damsel damson
danced dancer dances dander dandle danger dangle danish dapper dapple daring darken darker darkly
darned darner darted darter dashed dasher dashes dating dative daubed daunts dawdle dawned dazing
dazzle deacon deaden deadly deafen dealer dearer dearie dearly dearth debars debase debate debits
debris debtor debugs debunk debuts decade decals decamp decant decays deceit decent decide decked
decode decoys decree deduce deduct deemed deepen deeper deeply deface defame defeat defect defend
defers defied defies defile define deform defray deftly defuse degree dehorn deigns deject delays
delete delist deltas delude deluge deluxe delved delves demand demean demise demist demons demote
demure demurs denial denied denier denies denote denser dental dented dentin denude depart depend
depict deploy deport depose depots depths depute deputy derail deride derive dermal dermis desalt
descry desert design desire desist despot detach detail detain detect deters detest detour deuces
device devils devise devoid devote devour devout dewlap diadem dialed dialer dialog diaper diatom
dibber dicier dicing dictum diddle diesel dieted dieter differ digest digger digits dilate dilute
dimmed dimmer dimple dimwit diners dinged dinghy dingle dining dinned dinner diodes dipole dipped
dipper direct direst dirges disarm disbar discos discus dished dishes dismal dismay disown dispel
distal distil disuse dither divans divers divert divest divide divine diving divots docent docile
docked docker docket doctor dodder dodged dodger dodges dogged dogleg dogmas doling dollar dollop
dolmen domain doming domino donate donkey donned donors donuts doodle doomed doping dorsal dosage
dosing dotage dotard doting dotted double doubly doubts doughs doughy dourly doused douses dovish
dowels downed downer dowsed dowses doyens dozens dozing drafts dragon drains drakes dramas draped
draper drapes drawer drawls dreads dreams dreamt dreamy dreary dredge drench dressy driers driest
drifts drills drinks drippy drivel driven driver drives droids droned drones drools droops droopy
dropsy drover droves drowns drowse drowsy drudge druids drunks dryads dryers drying dryish dubbed
dubbin ducats ducked dueled duffel duffer dugong dugout dulcet dulled duller dumber dumbly dumped
dumper dunces dunked dunlin duping duplex duress during dusted duster duties duvets dwarfs dwells
dyeing dynamo eagled eagles eaglet earful earned earner earths earthy earwax earwig easels easier
easily easing eaters eatery eating ebbing echoed echoes eclair eczema eddied eddies edgier edgily
edging edible edicts edited editor eerier eerily efface effect effete effigy effort eggcup egging
eggnog egoism egoist egress egrets eighth eights eighty either ejects elands elapse elated elates
elbows elders eldest elects eleven elfish elicit elided elides elites elixir eloped elopes eluded
eludes elvish emails embalm embark embeds embers emblem embody emboss embryo emcees emerge emetic
emigre emoted emotes empire employ enable enacts enamel enamor encamp encase encode encore endear
ending endive endows endued endues endure energy enfold engage engine engulf enigma enjoin enjoys
enlace enlist enmesh enmity enough enrage enrich enroll enrols ensign ensued ensues ensure entail
enters entice entire entity entomb entrap entree envied envier envies envoys enzyme equals equate
equine equips equity erased eraser erases erects ermine eroded erodes errand errant errata erring
errors ersatz erupts escape eschew escort escrow essays estate esteem esters etched etcher etches
ethane ethers ethics ethnic etudes eulogy eunuch eureka evaded evades evener evenly events evicts
evilly evince evoked evokes evolve exacts exalts exceed excels except excess excise excite excuse
exempt exerts exhale exhort exhume exiled exiles exists exited exodus exotic expand expect expels
expend expert expire expiry export expose extant extend extent extols extort extras exuded exudes
exults eyeful eyeing eyelet eyelid eyries fabled fables fabric facade facets facial facile facing
factor fading faerie failed faints faired fairer fairly faiths fakers faking falcon fallen fallow
falter family famine famish famous fandom fanned farces faring farmed farmer farrow fascia fasten
faster father fathom fatten fatter faucet faults faulty favors favour fawned faxing fazing fealty
feared feasts fecund fedora feeble feebly feeder feeler feigns feints feisty feline felled fellow
felons felony felted female femurs fenced fencer fences fended fender fennel ferret ferric ferule
fervid fervor fescue festal fester fetish fetter feudal fevers fewest fiance fiasco fibbed fibber
fibers fibres fibula fickle fiddle fiddly fidget fields fiends fierce fiesta fifths fights figure
filers filets filial filing filled filler fillet fillip filmed filter filthy finale finals finder
finely finery finest finger finial fining finish finite finned fiords firing firmed firmer firmly
firsts fiscal fished fisher fishes fitful fitted fitter fivers fixate fixers fixing fixity fizzed
fizzes fizzle fjords flabby flagon flails flairs flaked flakes flambe flamed flames flange flanks
flared flares flashy flasks flatly flaunt flavor flawed flaxen flayed flecks fledge fleece fleecy
fleets fleshy flexed flexes flicks fliers flight flimsy flinch flings flints flinty flirts flirty
floats flocks floods floors floppy floral floras floret florid florin flours floury flouts flowed
flower fluent fluffs fluffy fluids flukes flumes flunks flurry fluted flutes flyers flying flyway
foamed fodder foetal foetus fogged foible foiled foists folded folder folios folksy follow foment
fonder fondle fondly fondue fooled footed footer forage forays forbid forced forces forded forego
forest forged forger forges forget forgot forked formal format formed former fortes forums fossil
foster fought fouled fouler foully founds founts fourth fowler foxier foxing foyers fracas framed
framer frames francs frappe frauds freaks freaky freely freest freeze frenzy fresco friars friary
fridge friend frieze fright frigid frills frilly fringe frisks frisky frizzy frocks frolic fronds
fronts frosts frosty froths frothy frowns frozen frugal fruits fruity frumpy fryers frying fuddle
fudges fueled fugues fulfil fuller fulmar fumble fuming funded fungal fungus funnel furies furled
furore furrow fusing fusion fussed fusses futile futons future gabble gables gadfly gadget gaffer
gaffes gagged gaggle gaiety gained gainer gaiter galaxy galena galley gallon gallop galore galosh
gambit gamble gambol gamely gamers gamete gaming gammon gamuts gander ganged gangly gannet gantry
gaoler gaping gapped garage garble garden gargle garish garlic garner garnet garret garter gasbag
gashed gashes gasket gasped gassed gateau gather gating gauche gauged gauges gavels gawked gazebo
gazing geared geckos geezer geisha gelato gelled gender genial genies genius genome genres gentle
gently gentry geodes gerbil gerund gewgaw geyser ghetto ghosts ghouls giants gibber gibbet gibbon
gibing giblet gifted giggle giggly gilded gilder gimlet ginger ginkgo girded girder girdle girths
givers giving gizmos glacis glades gladly glamor glance glands glared glares glassy glazed glazes
gleams gleans glibly glided glider glides glints glitch glitzy gloats global globes gloomy glossy
gloved glover gloves glowed glower gluing glumly gluten glyphs gnarls gnarly gnawed gneiss gnomes
gnomic goaded goalie goatee gobbet gobble goblet goblin godson goggle goings goitre golden golems
golfed golfer goners goodie goodly goofed gopher gorged gorges gorgon goring gospel gossip gothic
gotten gouged gouges gourds govern graced graces graded grader grades grafts grails grains grainy
grange granny grants grapes graphs grasps grassy grated grater grates gratin gratis gravel graven
graver graves grazed grazer grazes grease greasy greats greedy greens greets greyed greyer griefs
grieve grille grills grimly grinds griped gripes grippe grisly gritty groans groats grocer groggy
groins grooms groove groovy groped gropes grotto grotty grouch ground groups grouse grouts grovel
groves grower growls growth groyne grubby grudge grumpy grunge grungy grunts guards guavas guests
guffaw guided guides guilds guilty guinea guises guitar gullet gulped gumbos gummed gunman gunned
gunner gurgle gurney gushed gusher gushes gusset gusted gutted gutter guzzle gypsum gyrate habits
hacked hacker hackle haggis haggle haikus hailed hairdo hallow halted halter halved halves hamlet
hammed hammer hamper handed handle hangar hanger hanker hankie hansom happen harass harbor harden
harder hardly haring harked harken harmed harped harrow hashed hashes hassle hasten hastes hatbox
haters hatful hating hatpin hatred hatter hauled hauler haunch haunts havens having hawked hawker
hawser hazard hazels hazier hazily headed header healed healer health heaped hearer hearse hearth
hearts hearty heated heater heaths heaved heaven heaves heckle hectic hector hedged hedges heeded
heeled heifer height heists helium hellos helmet helped helper hemmed herald herbal herded herder
hereby herein hereof heresy hermit hernia heroes heroic herons hewing hexing heyday hiatus hiccup
hidden hiding higher highly hijack hikers hiking hinder hinged hinges hinted hippie hippos hiring
hissed hisses hither hitter hiving hoards hoarse hoaxed hoaxer hoaxes hobbit hobble hobnob hockey
hogged hoists holder holdup holier holing holler hollow homage hombre homely homier homily homing
hominy honcho honest honeys honing honked honors honour hooded hoodie hoodoo hookah hooked hookup
hooped hoopla hoopoe hooray hooted hooter hoover hooves hoping hopped hopper hordes horned hornet
horrid horror horsed horses horsey hosier hosing hosted hostel hotbed hotdog hotels hotpot hotter
hounds hourly housed houses hovels hovers howled howler hubbub hubcap hubris huddle huffed hugely
hugest hugged hulled humane humans humble humbly humbug hummed hummus humors humour hunger hungry
hunker hunted hunter hurdle hurled hurler hurrah hurray hurtle hushed hushes hussar hustle hybrid
hyenas hymnal hyphen hyping hyssop iambic icebox icecap icicle iciest icings iconic ideals ideate
idiocy idioms idiots idlers idlest idling idylls igloos ignite ignore iguana imaged images imbibe
imbued imbues immune immure impact impair impala impale impart impede impels impend impish import
impose impost impugn impure impute inborn inbred inched inches incise incite income incurs indeed
indent indict indigo indium indoor induce induct infamy infant infect infers infest infill infirm
inflow influx inform infuse ingest ingots inhale inhere inject injure injury inkier inking inkpot
inlaid inland inlays inlets inmate inmost innate inning inputs inroad inrush insane inseam insect
insert insets inside insist insole instal instep instil insult insure intact intake intend intent
intern inters intone intros intuit inured inures invade invent invert invest invite invoke inward
iodide iodine ionise ionize ipecac irises irking ironed ironic island islets isobar isomer issued
issuer issues italic itched itches itself jabbed jabber jackal jacked jacket jading jagged jaguar
jailed jailer jalopy jammed jangle jargon jarred jasper jaunts jaunty jazzed jazzes jeered jennet
jerked jerkin jersey jested jester jetsam jetted jewels jibing jigged jigger jiggle jigsaw jilted
jingle jinxed jinxes jitter jiving jockey jocose jocund jogged jogger joined joiner joints joists
jokers joking jolted jostle jotted jotter jounce jousts jovial joyful joyous judder judged judges
juggle juicer juices jujube jumble jumped jumper jungle junior junked junket junkie juntas juries
jurist jurors justly jutted kaftan kaiser kaolin karate karats kayaks kazoos kebabs keeled keener
keenly keeper kelpie kelvin kennel kernel kettle keying keypad kibble kicked kicker kidded kidnap
kidney killed killer kilter kimono kinder kindle kindly kingly kinked kiosks kipper kismet kissed
kisser kisses kitbag kitsch kitten klaxon knacks knaves kneads kneels knells knifed knifes knight
knives knobby knocks knolls knotty koalas kosher kowtow kraken labels labial labile labors labour
lacier lacing lacked lackey lactic lacuna ladder laddie ladies ladled ladles lagers lagged lagoon
lairds lambda lamely lament lamest lamina lanced lancer lances lancet landau landed lander lankly
lapdog lapels lapped lapsed lapses laptop larded larder larger lariat larvae larval larvas larynx
lasers lashed lashes lasses lassie lassos lasted lastly lately latent latest lather lathes latter
lattes lauded laughs launch laurel lavish lawful lawman lawyer laxity layers laying layman layoff
layout lazier lazily lazing leaded leaden leader leafed league leaked leaned leaner leaped learns
learnt leased leases leaven leaver leaves lecher ledger ledges leered leeway legacy legate legato
legend legion legume lemons lemurs lender length lenses lentil lepers lesion lessee lessen lesser
lesson lessor lethal letter levees levels levers levied levies levity liable liaise libels libido
lichen licked lidded lifers lifted lifter ligate lights likely likens liking lilacs lilies limber
limits limped limpet limpid limply linden lineal linear linens liners lineup linger lining linked
linker linnet lintel lipids liquid liquor lisped lissom listed listen litany liters litmus litres
litter little lively livens livers livery living lizard llamas loaded loader loafed loafer loaned
loathe loaves locale locals locate loches locked locker locket lockup locums locust lodged lodger
lodges logged logger logins logjam loiter lolled lollop lonely loners longed longer loofah looked
looker lookup loomed looped loosen looser looted looter loping lopped lopper lorded lordly losers
losing losses lotion louche louder loudly lounge louver louvre lovage lovely lovers loving lowers
lowest lowing lubber lugged lulled lumbar lumber lumens lummox lumped lunacy lunged lunges lupine
lupins luring lurked lurker lusher lushly lusted luster lustre luxury lyceum lychee lynxes lyrics
macaws macron macros madame madams madcap madden madder madman madras maggot magnet magnum magpie
mahout maiden mailed mailer maimed mainly majors makers makeup making malady malice malign mallet
mallow mambas mammal mammon manage manful manger mangle mangos maniac manias manila manned manner
manors manses mantel mantis mantle mantra manual manure maples mapped mapper maraca maraud marble
margin marina marine marked marker market markup marlin marmot maroon marred marrow marshy marten
martin martyr marvel mascot mashed masher mashes masked masons masque massed masses massif master
mastic mating matrix matron matted matter mature mauled maxims mayday mayfly mayhem mayors meadow
meager meagre meaner meanie meanly measly medals meddle medial median medics medium medlar medley
meeker meekly melded melees mellow melody melons melted member memoir memory menace menage mended
mender menhir menial mental mentor meowed mercer merely merest merged merger merges merino merits
merlin merlot merman mescal meshed meshes messed messes metals meteor meters method methyl metier
metres metric metros mettle mewing miasma micron midair midday midden middle midges midrib midway
miffed mighty mikado milder mildew mildly milieu milked milker milled miller millet mimics miming
mimosa minced mincer minces minded minder miners mingle minims mining minion minnow minors minted
minuet minute mirage miring mirror miscue misers misery misfit mishap mislay misled missal missed
misses missus misted mister misuse miters mitres mitten mixers mixing mizzen moaned mobbed mobile
mochas mocked mocker models modems modern modest modify modish module modulo moguls mohair moiety
molars molded molted molten moment monger monies monkey months mooing mooned moored mopeds moping
mopish mopped moppet morale morals morass morays morbid morels morons morose morphs morrow morsel
mortal mortar mosaic mosque mosses mostly motels mother motifs motile motion motive motley motors
mottle mottos moulds mouldy moults mounds mounts mourns mouser mousse mouths mouthy movers movies
moving mowers mowing mucked mucous mudded muddle muesli muffin muffle mugged mugger mulish mulled
mullet mumble mummer murals murder murmur muscat muscle museum musher musing muskeg musket muslin
mussel muster mutant mutate mutely muting mutiny mutter mutton mutual muzzle myopia myopic myriad
myrtle myself mystic mythic nabbed nachos nadirs nagged nailed nailer namely naming napalm napkin
napped narrow nation native natter nature naught nausea navels navies nearby neared nearer nearly
neaten neater neatly nebula necked nectar needed needle negate neighs nephew nerved nerves nested
nestle nether netted nettle neural neuron neuter newbie newels newest newish newton niacin nibble
nicely nicest nicety niches nicked nickel nieces niggle nights nimble nimbly nimbus ninety ninjas
ninths nipped nipper nitric nitwit nobble nobler nobles nobody nodded nodule noggin noises nomads
noodle nooses normal nosier nosily nosing notary notate notice notify noting notion nougat nought
novels novena novice nozzle nuance nubile nuclei nudged nudges nudism nudist nudity nugget numbed
number numbly nursed nurses nutmeg nutria nutter nuzzle nylons nymphs oafish obeyed object oblate
oblige oblong oboist obsess obtain obtuse occult occupy occurs oceans ocelot ochres octane octave
octavo octets ocular oddest oddity odious odours oedema oeuvre offcut offend offers office offing
offish offset ogling ogress oilcan oilers oilier oiling oinked okapis okayed oldest oldies oldish
olives omelet onager onions online onrush onsets onside onward oozing opaque opened opener openly
operas opiate opined opines oppose optics opting option oracle orally orange orated orates orator
orbits orchid ordain ordeal orders ordure organs oriels orient origin oriole ormolu ornate ornery
orphan osiers osmium osprey ossify ostler others otiose otters ounces ousted ouster outage outbid
outcry outdid outfit outfox outing outlaw outlay outlet output outran outrun outset outwit overdo
overly owlets owlish owners owning oxalic oxbows oxcart oxford oxides oxtail oxygen oyster pacers
pacify pacing packed packer packet padded paddle padres paeans paella pagans pagers paging pagoda
pained paints paired palace palate palely palest paling palish pallet pallid pallor palmed palmer
paltry pampas pamper panama pandas pander panels panics panned panted pantry papacy papaya papers
papery parade parcel pardon parent pariah paring parish parity parkas parked parley parlor parody
parole parrot parsec parsed parser parses parson parted partly passed passer passes pastas pasted
pastel pastes pastis pastor pastry patchy patent pathos patina patios patois patrol patron patted
patten patter paunch pauper paused pauses pavane paving pawing pawned pawpaw payday payees payers
paying payoff payola payout peachy peahen peaked pealed peanut pearls pearly pebble pebbly pecans
pecked pectin pedalo pedals pedant peddle pedlar peeing peeked peeled peeler peeped peeper peered
peeved peeves peewit pegged pellet pelmet pelota pelted pelvic pelvis pencil penman penned pennon
penury people pepped pepper pepsin perils period perish perked permit person pertly peruse peseta
pester pestle petals petard petite petrel petrol petted pewter phased phases phials phlegm phobia
phobic phoned phones phoney phonic photon photos phrase physic pianos piazza pickax picked picker
picket pickle pickup picnic piddle pidgin pieced pieces pierce piffle pigeon piglet pigpen pigsty
pilafs pilfer piling pillar pillow pilots pimple pimply pinata pincer pineal pinged pining pinion
pinker pinkie pinned pintos pipers piping pipits pipped pippin piqued piques piracy pirate pistil
pistol piston pitied pities pitman pitted pivots pixels pixies pizzas placed places placid plague
plaice plaids plains plaint plaits planar planed planer planes planet planks plants plaque plasma
plated platen plates played player plazas pleads please pleats pledge plenty plenum pleura pliant
pliers plight plinth plonks plough plover plowed plucks plucky plumbs plumed plumes plummy plumps
plunge plural plushy plying pocket podium poetic poetry points pointy poised poises poison pokers
poking police policy polish polite polity polkas polled pollen polyps pomade pomelo pommel pompom
poncho ponder ponies poodle pooled poorer poorly popgun poplar poplin popped popper poring porker
porous portal ported porter portly posers poseur posher posies posing posits posses possum postal
posted poster postie potash potato potent potion potted potter pounce pounds poured pouted powder
powers powwow praise prance pranks prates prawns praxis prayed prayer preach precis preens prefab
prefer prefix prelim prepay preset presto pretty preyed priced prices pricey pricks prided prides
priest primal primed primer primes primly primps prince prints priors priory prised prises prisms
prison privet prized prizes probed probes profit prolix prompt prongs proofs propel proper proses
protea proton proved proven proves prowls prudes pruned prunes prying psalms pseudo psyche public
pucker puddle pueblo puffed puffer puffin pulled pullet pulley pulped pulpit pulsar pulsed pulses
pumice pummel pumped pundit punier punish punned punnet punted punter pupate pupils puppet purdah
pureed purees purely purest purged purges purify purism purist purity purple purred pursed purser
purses pursue purvey pushed pusher pushes putrid putsch putted putter puzzle pylons pyrite python
quacks quaffs quagga quails quaint quaked quakes qualms quanta quarks quarry quarto quarts quartz
quasar quaver queasy queens quells quench quests queued queues quiche quiets quiffs quills quilts
quince quinoa quirks quirky quiver quoits quorum quotas quoted quotes rabbis rabbit rabble rabies
raceme racers racial racier racily racing racism racist racked racket racoon radars radial radian
radios radish radium radius raffia raffle rafted rafter ragbag ragged raging raglan ragout ragtag
raided raider railed rained raised raiser raises raisin rajahs raking rakish ramble ramify rammed
ramped ramrod rancid rancor random ranged ranger ranges ranked rankle ransom ranted ranter rapids
rapier rapine rapped rapper raptor rarefy rarely rarest raring rarity rascal rasher rashly rasped
raster rather ratify rating ration ratios rattan ratted ratter rattle ravage ravels ravens ravine
raving ravish rawest razing razors reacts reader really realms realty reamer reaped reaper reared
rearms reason rebate rebels rebind reboil reboot reborn rebuff rebuke rebuts recall recant recaps
recast recede recent recess recipe recite reckon recode recoil record recoup rector recurs redact
redden redder redeem redial redoes redone redraw redrew reduce reecho reefer reeked reeled refers
refill refine refits reflex reflux refold reform refuel refuge refund refuse refute regain regale
regard regent reggae regime region regret regrow rehabs rehash rehear reheat rehire reigns reined
reject rejoin relaid relate relays relent relics relict relied relief relies reline relish relive
reload remade remain remake remand remaps remark remedy remind remiss remits remold remote remove
rename render renege renews rennet renown rental rented renter reopen repack repaid repair repast
repays repeal repeat repels repent repine replan replay report repose repots repute reread reruns
resale rescue reseal reseat reseed resell resend resent resets reside resign resins resist resits
resize resold resole resort rested result resume retail retain retake retell retest retina retire
retold retook retool retort retune return retype reused reuses revamp reveal revels reverb revere
revert review revile revise revive revoke revolt revues revved reward rewind rewire reword rework
rewrap rhesus rhinos rhymed rhymer rhymes rhythm ribald riband ribbed ribbon richer riches richly
ricked ridden riddle riders ridged ridges riding riffed riffle rifled rifles rigged rigger rights
rigors rigour riling rimmed ringed ringer rinsed rinses rioted rioter ripens ripest ripped ripple
ripply risers rising risked risque ritual rivals rivers rivets roadie roamed roamer roared roasts
robbed robber robing robins robots robust rocked rocker rocket rococo rodent rodeos rogues rolled
roller romped romper roofed roofer rookie roomed roomer roosts rooted roping rosary rosier rosily
roster rotary rotate rotors rotted rotten rotter rotund rouble rouges rounds roused rouses routed
router routes rovers roving rowans rowels rowers rowing royals rubato rubbed rubber rubble rubies
rubric ruckus rudder rudely rudest rueful ruffle rugged ruined rulers ruling rumbas rumble rumors
rumour rumple rumpus runlet runnel runner runoff runway rupees rushed rushes russet rusted rustic
rustle rutted sabers sables sabres sachet sacked sacral sacred sadden sadder saddle sadism sadist
safari safely safest safety sagely sagged sailed sailor saints salaam salads salami salary saline
saliva sallow salmon salons saloon salsas salted salter salute salved salver salves sambas samosa
sampan sample sandal sanded sander sanely sanest sanity sapped sapper sarong sashay sashes sateen
sating satins satire satrap satyrs sauced saucer sauces saunas sautes savage savant savers saving
savior savors savory savour sawfly sawing sawyer saying scabby scalar scalds scaled scales scalps
scampi scamps scanty scarab scarce scared scares scarfs scarps scathe scatty scenes scenic scents
schema scheme schism schist school scions scoffs scolds sconce scones scoops scoots scoped scopes
scorch scored scorer scores scorns scotch scours scouts scowls scrams scrape scraps scrawl scream
screed screen screws scribe scrimp script scroll scrubs scruff scrums scuffs sculls sculpt scummy
scurry scurvy scythe seabed sealed sealer seaman seamed seamen seance search seared season seated
seaway secant secede second secret sector secure sedans sedate sedges seduce seeded seeder seeing
seeker seemed seemly seeped seesaw seethe segues seized seizes seldom select selfie seller selves
senate sender senile senior sensed sensei senses sensor sentry sepals sepsis septet septic sequel
sequin seraph serene serial series serifs sermon serous serums serval served server serves sesame
sestet settee setter settle setups sevens severe severs sewage sewers sewing sexism sexist sextet
sexton shabby shacks shaded shades shadow shafts shaggy shaken shaker shakes shaman shamed shames
shandy shanks shanty shaped shaper shapes shards shared sharer shares sharks sharps shaved shaven
shaver shaves shawls shears sheath sheens sheets sheikh sheiks shekel shells shelve sherpa sherry
shield shifts shifty shimmy shined shiner shines shinny shires shirks shirts shirty shiver shoals
shocks shoddy shogun shooed shoots shored shores shorts should shouts shoved shovel shoves showed
shower shrank shreds shrewd shrews shriek shrift shrike shrill shrimp shrine shrink shrive shroud
shrubs shrugs shrunk shucks shunts shyest sicken sicker sickle sickly siding sidled sidles sieges
sienna sierra siesta sieved sieves sifted sifter sighed sights signal signed signer signet silage
silent silica silken silted silver simian simile simmer simper simple simply sinews sinewy sinful
singed singer singes single singly sinker sinned sinner sinter siphon sipped sirens siring siskin
sister sitars sitcom siting sitter sixths sizing sizzle skated skater skates skeins sketch skewed
skewer skiers skiffs skiing skills skimps skimpy skinny skirts skives skulks skulls skunks slacks
slaked slakes slalom slangy slants slated slates slaved slaver slaves slayer sleaze sleazy sledge
sleeps sleepy sleets sleety sleeve sleigh sleuth sliced slicer slices slicks slider slides slight
slimes slings slinks slinky slippy sliver slogan sloops sloped slopes sloppy sloths slouch slough
sloven slowed slower slowly sludge sludgy sluice slumps slurps slurry slushy slyest smacks smarmy
smarts smears smeary smells smelly smelts smiled smiles smiley smirch smirks smites smiths smithy
smocks smoggy smoked smoker smokes smooch smooth smudge smudgy smugly snacks snails snaked snakes
snappy snared snares snarls snatch snazzy sneaks sneaky sneers sneeze sniffs sniffy sniped sniper
snipes snippy snitch snivel snobby snoops snoopy snooty snooze snored snorer snores snorts snotty
snouts snowed snuffs snugly soaked soaped soared sobbed sobers soccer social socked socket sodden
sodium soffit soften softer softie softly soiled soiree solace solder solely solemn solids solute
solved solver solves somber sombre sonars sonata sonnet sooner soothe sopped sorbet sordid sorely
sorest sorrel sorrow sorted sorter sortie sought sounds source soured sourer sourly souses soviet
sowers sowing spaced spacer spaces spaded spades spanks spared spares sparks sparky sparse spasms
spates spathe spawns speaks spears specie specks speech speeds speedy spells spends spewed sphere
sphinx spiced spices spider spiels spigot spiked spikes spills spinal spines spinet spiral spired
spires spirit spites splash splats splays spleen splice spline splint splits splosh spoils spoilt
spoken spokes sponge spongy spoofs spooks spooky spools spoons spoors spores sports sporty spotty
spouse spouts sprain sprang sprats sprawl sprays spread sprees sprigs spring sprint sprite spritz
sprout spruce sprung spryly spunky spurns spurts sputum spying squads squall square squash squats
squawk squeak squeal squibs squids squint squire squirm squirt squish stable stably stacks staffs
staged stages stains stairs staked stakes staler stales stalks stalls stamen stamps stance stanch
stands stanza staple starch stared stares starry starts starve stasis stated states static statue
status staved staves stayed steady steaks steals steams steamy steeds steels steely steeps steers
steins stench stents steppe stereo sterns sterol stewed sticks sticky stiffs stifle stigma stiles
stills stilts stings stingy stinks stinky stints stitch stoats stocks stocky stodge stodgy stoics
stoked stoker stokes stolen stoles stolid stomps stoned stones stooge stools stoops stored stores
storey storks storms stormy stouts stoves stowed strafe strain strait strand straps strata straws
strays streak stream street stress strewn strews strict stride strife strike string stripe strips
stripy strive strobe strode stroke stroll strong strops strove struck strums strung struts stubby
stucco studio stuffs stuffy stumps stumpy stunts stupid stupor sturdy styled styles stylus stymie
subbed subdue sublet submit suborn subset subtle subtly suburb subway succor sucked sucker suckle
sudden suffer suffix sugars sugary suited suites suitor sulfur sulked sullen sultan sultry summed
summer summit summon sunbed sundae sunder sundew sundry sunken sunlit sunned sunset suntan superb
supine supped supper supple supply surely surest surety surfed surfer surged surges surrey surtax
survey sutler suture svelte swains swamps swampy swanky swarms swatch swathe swayed swears sweats
sweaty swedes sweeps sweets swells swerve swifts swills swings swiped swipes swirls swirly switch
swivel swoons swoops swoosh swords sylphs sylvan symbol synods syntax syphon syrups syrupy system
tabard tabbed tabled tables tablet taboos tabors tacked tackle tactic tagged tagine tahini tailed
tailor taints takers taking talcum talent talked talker taller tallow talons tamale tamely tamers
tamest taming tamped tamper tandem tangle tangos tanker tanned tanner tannin tapers taping tapirs
tapped tapper target tariff tarmac tarots tarpon tarred tarsal tarsus tartan tartar tarter tartly
tasked tassel tasted taster tastes tatter tattle tattoo taught taunts tauten tauter tautly tavern
tawdry taxing taxman teabag teacup teamed teapot teased teasel teaser teases techie techno tedium
teeing teemed teepee teeter teethe teller temper temple tempos tempts tenant tended tender tendon
tenets tenner tennis tenons tenors tenpin tensed tenser tenses tensor tented tenths tenure tepees
termly terror terser tested tester tetchy tether texted thanks thatch thawed thefts theirs theism
theist themed themes thence theory theses thesis thieve thighs things thinks thirds thirst thirty
thongs thorax thorns thorny though thrall thrash thread threat threes thresh thrice thrift thrill
thrive throat throbs throes throne throng thrown throws thrums thrush thrust thumbs thumps thwack
thwart thymus tiaras tibias ticked ticker ticket tickle tidbit tidied tidier tidies tidily tiding
tiered tiffin tigers tights tildes tilers tiling tilled tiller tilted timber timbre timely timers
timing tinder tinged tinges tingle tingly tinier tinker tinkle tinned tinpot tinsel tinted tipped
tipper tipple tiptoe tiptop tirade tiring tisane tissue titans titbit tithes titian titled titles
titter toasts toasty tocsin toddle toecap toffee toggle toiled toiler toilet tokens tolled tomato
tomboy tomcat toners tongue tonics toning tonnes tonsil tooled tooted toothy topics topped topper
topple toques torpid torpor torque torrid torsos tortes tossed tosses totals totems toting totted
totter toucan touche touchy toupee toured tourer tousle touted toward towels towers towhee towing
townie toxins toying traced tracer traces tracks tracts traded trader trades tragic trails trains
traits tramps trance trashy trauma travel trawls treads treats treaty treble tremor trench trends
trendy trepan triads triage trials tribal tribes tricks tricky tricot triers trifle trikes trilby
trills triple triply tripod triton triune trivet trivia troika trolls troops tropes trophy tropic
trough troupe trouts troves trowel truant truces trucks trudge truest truism trumps trunks trusts
trusty truths trying tryout tsetse tubers tubing tucked tucker tuffet tufted tugged tulips tulles
tumble tumors tumour tumult tundra tuners tunics tuning tunnel turban turbid turbot tureen turfed
turgid turkey turned turner turnip turret turtle tusker tussle tutors tuxedo twangs twangy tweaks
tweeds tweedy tweets twelve twenty twiggy twined twines twinge twirls twirly twists twisty twitch
tycoon typhus typify typing typist tyrant udders uglier ulcers ulster umlaut umpire unable unarms
unbend unbent unbind unbolt unborn uncial unclad uncles unclip unclog uncoil uncool uncork uncurl
undead undies undoes undone unduly unease uneasy uneven unfair unfold unfurl unhand unholy unhook
unhurt unions unique unisex unison united unites unjust unkind unlace unless unlike unload unlock
unmade unmake unmask unpack unpaid unpick unpins unplug unread unreal unreel unrest unripe unroll
unruly unsafe unsaid unseal unseat unseen unshod unsold unsung unsure untidy untied unties untold
untrue unused unveil unwary unwell unwind unwise unworn unwrap unzips upbeat update upends upheld
uphill uphold upkeep upland uplift uplink upload upmost uppish uppity uprise uproar uproot upsets
upshot upside uptake uptick uptown upturn upward upwind urbane urchin urgent urging urinal ursine
usable usages useful ushers usurer usurps uterus utmost utopia utters vacant vacate vacuum vagary
vaguer vainer vainly valets valise valley valour valued valuer values valves vandal vanish vanity
vapors vapour varied varies varlet vassal vaster vastly vatted vaults vaunts vector veered vegans
veggie veiled veined vellum velour velvet vended vendor veneer venial venoms venous vented venues
verbal verged verger verges verify verily verity vermin vernal versed verses versus vertex vesper
vessel vestal vested vestry vetoed vetoes vetted vexing viable viands vicars victim victor vicuna
videos viewed viewer vigils vigour viking vilely vilest vilify villas vinyls violas violet violin
vipers virago virgin virile virtue visage viscid vision visits visors vistas visual vitals vivify
vixens vizier vocals vodkas voiced voices voided volley volume volute vomits voodoo vortex votary
voters voting votive vowels vowing voyage voyeur vulgar wadded waddle waders wading wafers waffle
wafted wagers wagged waggle waging wagons wailed waists waited waiter waived waiver waives wakens
waking walked walker walled wallet wallop wallow walnut walrus wampum wander wangle waning wanted
wanton wapiti warble warded warden warder warier warily warmed warmer warmly warmth warned warped
warred warren wasabi washed washer washes wasted waster wastes waters watery wattle wavers wavier
waving waxier waxing waylay weaken weaker weakly wealth weaned weapon wearer weasel weaved weaver
weaves webbed wedded wedged wedges weeded weeder weekly weeper weevil weighs weight weirdo welded
welder welkin wellie welter wetted wetter whacks whaled whaler whales wharfs wheels wheeze wheezy
whelks whelps whence wherry whiffs whiles whilst whimsy whined whiner whines whinge whinny whirls
whisks whisky whiten whiter whites wholes wholly whoops whoosh whorls wicked wicker wicket widely
widens widest widget widows widths wields wiener wifely wigeon wigged wiggle wiggly wights wigwam
wilder wildly wilful wilier willed willow wilted wimple winced winces winded winder window windup
winery winged winger wining winked winkle winner winnow winter wintry wipers wiping wirier wiring
wisdom wisely wisest wished wishes withal wither within wizard wobble wobbly woeful wolfed wolves
wombat wonder wonted wonton wooden woofed woofer wooing woolen woolly worded worked worker worlds
wormed worsen worths worthy wounds wracks wraith wrasse wreaks wreath wrecks wrench wrests wretch
wright wrings wrists writer writes writhe wrongs wyvern yachts yakked yammer yanked yapped yarrow
yawned yearly yearns yeasts yeasty yelled yellow yelped yeoman yeomen yields yippee yodels yogurt
yoking yonder youths yowled yuccas zander zapped zapper zealot zebras zenith zephyr zeroed zeroes
zested zigzag zinger zinnia zipped zipper zircon zither zodiac zombie zoning zoomed
