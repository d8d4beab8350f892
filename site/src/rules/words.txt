ace act add ado aft age ago aid ail aim air ale all amp and ant any ape app apt arc are ark arm art
ash ask asp ate awe awl axe aye bad bag ban bar bat bay bed bee beg bet bib bid big bin bit boa bob
bog boo bop bow box boy bud bug bun bus but buy bye cab cad cam can cap car cat caw cob cod cog con
coo cop cot cow coy cry cub cud cue cup cur cut dab dad dam day den dew did die dig dim din dip doe
dog don dot dry dub dud due dug duo dye ear eat ebb eel egg ego eke elf elk elm emu end eon era ere
err eve ewe eye fad fan far fat fax fed fee fen few fez fib fig fin fir fit fix flu fly fob foe fog
for fox fro fry fun fur gab gag gal gap gas gel gem get gig gin gnu gob god goo got gum gun gut guy
gym had hag ham has hat hay hem hen her hew hex hey hid him hip his hit hob hoe hog hop hot how hub
hue hug hum hut ice icy ilk ill imp ink inn ion ire irk its ivy jab jam jar jaw jay jet jig job jog
jot joy jug jut keg ken key kid kin kit koi lab lad lag lap law lax lay lea led lee leg let lid lie
lip lit lob log lop lot low lug lye mad man map mar mat maw may men met mew mid mix mob mom moo mop
mow mud mug mum nab nag nap nay net new nib nil nip nit nod nor not now nub nun nut oaf oak oar oat
odd ode off oft ohm oil old one opt orb ore our out owe owl own pad pal pan par pat paw pay pea peg
pen pep per pet pew pie pig pin pip pit ply pod pop pot pro pry pub pug pun pup put rag ram ran rap
rat raw ray red ref rev rib rid rig rim rip rob rod roe rot row rub rue rug rum run rut rye sac sad
sag sap sat saw say sea see set sew she shy sin sip sir sit six ski sky sly sob sod son sop sow soy
spa spy sty sub sue sum sun sup tab tad tag tan tap tar tat tax tea tee ten the thy tic tie tin tip
toe ton too top tot tow toy try tub tug two urn use van vat vet vex via vie vim vow wad wag wan war
was wax way web wed wee wet who why wig win wit woe wok won woo wow wry yak yam yap yaw yen yes yet
yew yip you zag zap zen zig zip zoo

able ache acid acne acre aged ahoy aide airy ajar akin alas ally alms aloe also alto amen amid anew
ante anti apex aqua arch area aria arid army arts atom atop aunt aura auto avid away awed awry axis
axle babe baby back bade bail bait bake bald bale ball balm band bane bang bank barb bard bare bark
barn base bash bask bass bath bead beak beam bean bear beat beef been beep beer beet bell belt bend
bent best beta bias bide bike bile bill bind bird bite bled blew blip blob blot blow blue blur boar
boat bode body boil bold bolt bond bone bony book boom boon boot bore born boss both bout bowl brag
bran brat bray bred brew brim brow buck buff bulb bulk bull bump bunk buoy burn burp bury bush bust
busy buzz byte cafe cage cake calf call calm came camp cane cape card care carp cart case cash cask
cast cave cede cell cent chap char chat chef chew chic chin chip chop chow chug chum cite city clad
clam clan clap claw clay clip clod clog clot club clue coal coat coax coda code coil coin cola cold
colt coma comb come cone cook cool coop cope copy cord core cork corn cost cosy coup cove cozy crab
crag cram crew crib crop crow cube cuff cult curb curd cure curl curt cute cyan daft dale dame damp
dare dark darn dart dash data date dawn daze dead deaf deal dean dear debt deck deed deem deep deer
deft defy deli dell demo dent deny desk dial dice died diet dime dine ding dire dirt disc dish disk
diva dive dock dodo does dole doll dome done doom door dose dote dove down doze drab drag dram draw
drew drip drop drum dual duck duct dude duel duet duke dull duly dune dunk dupe dusk dust duty dyed
each earl earn ease east easy echo eddy edge edgy edit else emit envy epic etch even ever evil exam
exit eyed face fact fade fail fair fake fall fame fang fare farm fast fate fawn faze fear feat feed
feel feet fell felt fend fern feta feud file fill film find fine fire firm fish fist five fizz flag
flan flap flat flaw flax flea fled flee flew flex flip flit floe flop flow flue flux foal foam foil
fold folk fond font food fool foot ford fore fork form fort foul four fowl foxy fray free fret frog
from fuel full fume fund funk fury fuse fuss fuzz gain gait gala gale game gang gape garb gash gasp
gate gave gaze gear gene gent germ gift gild gill gilt girl gist give glad glee glen glib glow glue
glum gnat gnaw goad goal goat goes gold golf gone gong good goof gore gown grab gram gray grew grey
grid grim grin grip grit grow grub gulf gull gulp guru gush gust hack hail hair hale half hall halo
halt hand hang hard hare hark harm harp hash hate haul have hawk haze hazy head heal heap hear heat
heed heel heir held helm help hemp herb herd here hero hers hide high hike hill hilt hind hint hire
hiss hive hoax hold hole holy home hone honk hood hoof hook hoop hoot hope horn hose host hour howl
huff huge hula hulk hull hump hung hunk hunt hurl hurt hush husk hymn ibis iced icon idea idle idly
idol inch inky into iota iris iron isle itch item jade jail jazz jeer jest jinx jive join joke jolt
judo jump junk jury just jute kale keel keen keep kelp kept kick kiln kilo kilt kind king kiss kite
kiwi knee knew knit knob knot know lace lack lacy lady laid lain lair lake lamb lame lamp land lane
lard lark lash lass last late laud lava lawn laze lazy lead leaf leak lean leap leek leer left lend
lens lent less lest liar lice lick lied life lift like lilt lily limb lime limo limp line link lint
lion lisp list live load loaf loam loan lobe lock lode loft logo loin lone long look loom loon loop
loot lope lord lore lose loss lost loud love luck lull lump lung lure lurk lush lute lynx lyre mace
made mage maid mail main make male mall malt mama mane many mare mark mart mash mask mass mast mate
math maze mead meal mean meat meek meet meld melt memo mend menu meow mere mesa mesh mess mice mild
mile milk mill mime mind mine mini mink mint mire miso miss mist mite mitt moan moat mock mode mold
mole monk mood moon moor moot mope more moss most mote moth move much muck mule mull muse mush musk
must mute mutt myth nail name nape navy near neat neck need neon nerd nest news newt next nice nick
nigh nine node none nook noon nope norm nose nosy note noun nova numb oath oats obey oboe odds odor
ogle ogre oily okay okra omen omit once only onto onus onyx ooze opal open opus oral orca ouch ours
oust oval oven over owed pace pack pact page paid pail pain pair pale palm pane pang pant papa pare
park part pass past path pave pawn peak peal pear peat peck peek peel peep peer pelt perk pest pick
pier pike pile pill pine ping pink pint pipe pita pity plan play plea plod plop plot plow ploy plug
plum plus poem poet poke pole poll polo pomp pond pony pool poor pore pork port pose posh post posy
pour pout pram pray prep prey prim prod prom prop prow puck puff pull pulp puma pump punk punt puny
pure purl purr push putt quay quip quit quiz race rack raft rage raid rail rain rake ramp rang rank
rant rapt rare rash rasp rate rave raze read real ream reap rear redo reed reef reek reel rein rely
rend rent rest rice rich ride rife rift rile rime rind ring rink riot ripe rise risk rite road roam
roar robe rock rode role roll romp roof rook room root rope rose rosy rote rout rove ruby rude ruin
rule rump rune rung runt ruse rush rust sack safe saga sage said sail sake sale salt same sand sane
sang sank sari sash save scab scan scar seal seam sear seat sect seed seek seem seen seep seer self
sell send sent sewn sham shed shin ship shoe shoo shop shot show shun shut sick side sift sigh sign
silk sill silo silt sine sing sink sire site size skew skid skim skin skip skit slab slam slap slat
slaw sled slew slid slim slip slit slob sloe slog slop slot slow slug smog smug snag snap snip snob
snow snub snug soak soap soar sock soda sofa soft soil sold sole solo some song soon soot sore sort
soul soup sour sown span spar spat sped spin spit spot spry spud spun spur stab stag star stay stem
step stew stir stop stow stub stud stun such suds suit sulk sumo sung sunk sure surf swab swam swan
swap swat sway swim tack taco tact tail take tale talk tall tame tang tank tape taro tarp tart task
taut taxi teak teal team tear teem teen tell tend tent term tern test text than that thaw thee them
then they thin this thud thus tick tide tidy tied tier tile till tilt time tine tint tiny tire toad
tofu toga toil told toll tomb tome tone took tool toot tore torn toss tote tour tout town tram trap
tray tree trek trim trio trip trod trot true tuba tube tuck tuft tuna tune turf turn tusk tutu twig
twin type typo ugly undo unit unto upon urge used user vain vale vane vary vase vast veal veer veil
vein vend vent verb very vest veto vial vibe vice view vile vine visa void vole volt vote wade waft
wage wail wait wake walk wall wand wane want ward ware warm warn warp wart wary wash wasp watt wave
wavy waxy weak wean wear weed week weep weft weld well welt went wept were west what when whey whim
whip whir whom wick wide wife wild will wilt wily wind wine wing wink wipe wire wiry wise wish wisp
with woke wolf wood woof wool word wore work worm worn wove wrap wren yank yard yarn yawn year yell
yelp yeti yoga yoke yolk yore your yule zany zeal zero zest zinc zing zone zoom

about above acorn actor adapt admit adopt adore adorn after again agent agile aglow agree ahead
aisle alarm album alert alien alike alive alley allow aloft alone along aloud altar alter amaze
amber amble amend among ample amuse angel anger angle ankle apart apple apron arena argue arise
aroma arose arrow aside atlas attic audio avoid awake award aware bacon badge bagel baker banjo
barge baron basic basil basin baste batch baton beach beard beast began begin being below bench
berry birch bison black blade blame bland blank blare blast blaze bleak blend blink bliss block
bloom blush board boast bonus boost booth bored bound brace braid brain brake brand brass brave
bread break brick bride brief brine bring brink brisk broad broke brook broom broth brown brush
build bunch burst cabin cable camel cameo canal candy canoe caper cargo carol carry carve catch
cater cause cedar chain chair chalk chant charm chart chase cheap cheat check cheek cheer chess
chest chief child chill chime chirp choir chord chore cider civil claim clamp clash clasp class
clean clear clerk click cliff climb cling cloak clock clone close cloth cloud clove clown coach
coast cobra cocoa comet comic coral couch count court cover crack craft crane crash crate crave
crawl craze cream creek creep crepe crest crime crisp cross crowd crown crumb crush crust curry
curve daily dairy daisy dance dared dealt decor delay delta denim dense depot depth diary diner
ditch diver dodge donor donut doubt dough dozen draft drain drake drama drank drape dread dream
dress dried drift drill drink drive drone drove eager eagle early earth easel eaten eerie eight
elbow elder elope ember empty enemy enjoy enter entry equal erase error essay event every exact
extra fable faded faint fairy faith false fancy feast fence ferry fetch fever fiber field fiery
final finch first flair flake flame flare flash flask fleet flick fling flint float flock flood
floor flora flour fluid flute focus foggy force forge found frame fresh fried front frost froth
frown fruit fudge funny gamer gauge gecko genie ghost giant given glade glare glass glaze gleam
glide glint globe gloom glory gloss glove gnome goose grace grade grain grand grant grape graph
grasp grass grate gravy graze great greed green greet grill grind groan groom group grove growl
guard guess guest guide habit handy happy haste hatch haunt haven hazel heard heart heavy hedge
hello heron hinge honey horse hotel hound house hover human humid hurry icing ideal igloo image
index inlet inner irony ivory jelly jewel joint joker jolly judge juice karma kayak kiosk knack
knead kneel knife knock koala label laden ladle lapel large laser latch later latte laugh layer
learn lease least leave ledge legal lemon lemur level lever light lilac limit linen liner liver
llama local lodge logic loner loose loser lotus lover lower loyal lucid lucky lunar lunch magic
major maker mango manor maple march marsh mason match maybe mayor medal melon merit merry metal
meter metro might mimic miner minor minus mirth miser misty mocha model moist money month moose
moral motel motor motto mound mount mouse mouth movie mural music naval nerve never newer night
ninja noble noise nomad north notch noted novel nudge nurse nylon oasis ocean offer often older
olive onion onset opera orbit order organ other otter ounce outer owner oxide ozone paint panda
panel panic paper parka party pasta paste patch patio pause peace peach pearl pecan pedal penny
perch peril petal phase phone photo piano piece pilot pinch pitch pivot pixel pizza place plaid
plain plane plank plant plate plaza pleat pluck plume plush point poise polar porch pouch pound
power prank prawn press price pride prime print prism prize prone proof prose proud prove prune
pulse punch pupil purse queen quest quick quiet quill quilt quite quote racer radar radio rainy
raise rally ramen ranch range rapid rated ratio raven razor reach react ready realm rebel regal
reign relax relay relic relit renew repay reply reset resin rhyme rider ridge right rinse ripen
risen rival river roast robin robot rodeo rogue roost round route rover royal ruler rural rusty
sable saint salad salon salsa salty sandy satin sauce sauna scale scare scarf scene scent scone
scoop scope score scout scrap sedan sense serve seven shade shake shale shame shape share shark
sharp shave shawl shear sheen sheep sheer sheet shelf shell shift shine shiny shirt shock shone
shore short shout shrub siege sight silky since siren skate skill skirt slant slate sleep sleet
slice slide slope sloth small smart smash smell smile smoke snack snail snake snare sneak snore
solar solid solve sonar sonic sound south space spade spare spark speak spear speck speed spell
spend spent spice spike spill spine spire spite split spoil spoke spool spoon spore sport spout
spray squid stack staff stage stain stair stake stale stalk stall stamp stand stare stark start
state steak steal steam steel steep steer stern stick still sting stock stole stone stood stool
store stork storm story stout stove strap straw stray strip study style suede sugar suite sunny
super surge sushi swamp swarm sweep sweet swell swift swing swirl sword syrup table taken talon
tango taper tapir taste teach tease tempo tenor tense thank theme there these thick thief thing
think third thorn those three throw thumb tiara tidal tiger tight timer timid tired title toast
today token tonic tooth topaz topic torch total totem touch tough towel tower trace track trade
trail train trait tread treat trend trial tribe trick tried troll troop trout truce truck trunk
trust truth tulip tuner tunic tutor tweed twice twill twine twirl twist uncle under union unite
unity untie until upper upset urban usher usual valet valid value valve vapor vault venue verse
video vigil villa vinyl viola viper visit visor vista vital vivid vocal voice voter vowel wafer
wager wagon waist waltz waste watch water waver weary weave wedge weird whale wheat wheel where
which while whirl whisk white whole widen width windy wiser witch woman world worry worth wound
woven wrist write wrong wrote yacht yearn yeast yield young youth zebra

anchor animal answer arcade autumn bakery bamboo banana banner barrel basket bazaar beacon beetle
better bobbin bonnet border bottle branch breeze bridge bright bronze bubble bucket butter button
camera candle canvas carpet carrot castle cellar cherry cinema circle circus clever closet clover
cobalt coffee collar cookie copper corner cotton cradle crayon dancer dazzle desert dinner dragon
drawer engine escape fabric falcon fiddle finger flower forest fringe galaxy garden garlic gentle
ginger glider golden guitar hammer harbor helmet hidden island jacket jungle kettle kimono kitten
ladder lagoon letter little lizard magnet marble market meadow melody meteor middle mirror mitten
moment monkey mosaic muffin nectar needle noodle orange orchid oyster palace parade parcel parrot
pastel pebble pencil pepper pickle pillow pirate planet pocket potato puddle purple puzzle rabbit
radish ribbon riddle ripple rocket saddle sailor salmon secret sequin sesame shadow shower signal
silver simmer sleeve spider spiral splash spring square stitch stream street string stripe summer
sunset tailor tangle tassel teapot temple thread ticket tinsel tomato travel tunnel turtle velvet
violet violin walnut wander weaver window winter wizard wonder yellow zigzag zipper

balcony balloon blanket blossom caramel chimney compass costume crystal curtain diamond dolphin
drizzle emerald endless evening feather firefly flannel flicker fortune garland glimmer glitter
harvest horizon jasmine journey lantern library magenta mermaid monsoon morning mystery octopus
pancake parasol pattern peacock penguin rainbow saffron satchel scarlet shelter shimmer sparkle
sparrow spindle sputter stencil thimble thunder trolley twinkle vanilla village weather whisper
whistle

carnival cinnamon daydream downpour dumpling electric festival fountain infinite keepsake lavender
lemonade marigold midnight mushroom pavement pinwheel raincoat raindrop sapphire scissors sidewalk
starfish tapestry treasure twilight umbrella
