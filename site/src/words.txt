able about above abroad absence absent absolute absorb abstract absurd academy accent accept access
accident account accuse ache achieve acid acorn acre across action active activity actor actress
actual adapt added addition address adjust admire admit adopt adore adult advance advent advice
advise affair affect afford afloat afraid after again against aged agency agenda agent agile agony
agree ahead aide aircraft airfare airfield airline airmail airplane airport airship airtight airway
airy aisle alarm album alert algae alien align alike alive alley allow alloy ally almanac almond
almost aloft alone along aloud alphabet alpine already also altar alter although altitude always
amaze amazing amber amble amend amid among amount ample amuse analysis ancestor anchor anchovy
ancient angel anger angle angry animal ankle announce annoy annual another answer antelope antenna
anthem anthill antique antler ants anvil anxious anybody anyone anything anyway anywhere apart
apology appeal appear appetite applaud applause apple apples apply appoint approach approve apricot
april apron aquarium arcade arch archer archive arctic area arena argue argument arise armband
armchair armor armpit armrest arms army aroma around arrange array arrest arrival arrive arrow
article artist artistic arts artwork ashamed ashes ashore aside asked asleep aspect aspen assembly
assert assess asset assign assist assume asterisk asteroid astonish athlete atlas atom attach attack
attempt attend attic attire attitude attract auction audience audio audit august aunt aurora author
auto autumn avenue average avocado avoid await awake award aware away awesome awful awkward axis
axle baby back backbone backdrop backfire backpack backup backward backyard bacon badge badger badly
baffle bagel baggage bagpipe bags bait bake baked baker bakery baking balance balcony bald ball
ballad ballet balloon ballot ballroom balm bamboo banal banana band bandage bandit bands bang banish
banjo bank banker banner banquet barber bare barely bargain barge bark barley barn baron barrel
barrier base baseball basement bash basic basil basin basis bask basket bass basset bassist bassoon
batch bath bathe bathroom bathtub baton bats batter battery battle bazaar beach beacon bead beagle
beak beaker beam bean bear beard bears beast beat beaten beauty beaver became because become bedpost
bedrock bedroom beds bedside bedtime beech beef beehive been beep beer bees beet beetle before began
beggar begin beginner begun behalf behave behind beige being belief believe bell belly belong
beloved below belt bench bend beneath benefit bent beret berry berth beside best betray better
between beware beyond bias bicycle bigger bike bill billion bind biology birch bird birds birth
birthday biscuit bishop bison bite bitter bizarre black blade blame bland blank blanket blast blaze
blazer bleach bleak bleed blend blender bless blew blimp blind blink bliss blister blizzard blob
block blond blood bloom blossom blot blouse blow blown blue bluebell bluebird bluegill blues bluff
blunder blunt blur blush boar board boast boat boats bobcat body boil boiler bold bolt bomb bond
bone bonfire bonnet bonus book bookcase booking booklet bookmark books bookshop bookworm boom boost
boot booth boots border bore bored boring born borrow boss both bother bottle bottom bough bought
boulder bounce bound boundary bouquet bowl bowling bows boxer boxes boys brace bracelet bracket brag
braid brain brake bramble branch brand brass brave bravo brawl bread break breath breathe breed
breeze breezy brew brick bride bridge bridle brief bright brim bring brink brisk brittle broad
broccoli broil broke broken bronze brooch brood brook broom broth brother brought brow brown brownie
browse bruise brunch brush bubble buck bucket buckle buddy budge budget buffalo buffer buffet bugle
bugs build builder building built bulb bulge bulk bull bulldog bullet bully bump bumper bunch bundle
bungalow bunk bunny buoy burden bureau burger burglar burn burnt burrow burst bury bush business
bust bustle busy butcher butler butter button buyer buzz buzzard buzzer cabaret cabbage cabin
cabinet cable cactus cadet cafe cage cake calcium calendar calf call called caller calm calorie came
camel cameo camera camp campaign camper campfire camping campus canal canary cancel candid candle
candy cane canine cannon cannot canoe canon canopy canteen canvas canyon capable capacity cape
capital caps capsize capsule captain caption captive capture caramel caravan carbon card cardigan
cardinal cards care career careful careless cargo caribou carnival carol carp carpet carpool
carriage carried carrier carrot carry cars cart carton cartoon carve cascade case cash cashew
cashier casino cask casket cast caster castle casual catalog catch category cater catfish cats
cattle caught cauldron cause caution cave cavern cavity cease cedar ceiling celery cell cellar cello
cement census cent center central century ceramic cereal ceremony certain chain chair chalet chalk
chamber champ champion chance change channel chant chaos chap chapel chapter charcoal charge chariot
charity charm charming chart charter chase chasm chat chatter cheap cheat check checkers cheddar
cheek cheer cheerful cheers cheery cheese cheesy cheetah chef chemical chemist cherish cherry cherub
chess chest chestnut chew chick chicken chief child children chili chill chilly chime chimney chimp
chin china chip chipmunk chirp chisel chive choice choir choke chomp choose chop chord chore chorus
chose chosen chowder chrome chuckle chunk church churn cider cinder cinema cinnamon circle circuit
circular circus cite citizen citrus city civic civil claim clam clamp clan clap clarify clarinet
clarity clash clasp class classic clatter clause claw clay clean cleaner clear clearly clerk clever
click client cliff climate climb climber cling clinic clip cloak clock clog clone close closed
closely closer closest closet cloth clothes clothing cloud clouds cloudy clove clover clown club
clue clump clumsy cluster clutch clutter coach coal coarse coast coastal coaster coat coax cobalt
cobra cobweb cockpit cocoa coconut cocoon code coffee coffer coffin coil coin cola colander cold
colder collapse collar collect college collide colon colonel colony color colt column comb combat
combine come comedy comes comet comfort comfy comic coming comma command comment commit common
commute compact company compare compass compete compile complain complete complex comply compose
composer compost compound compute computer comrade conceal concede conceit concept concern concert
concise conclude concrete condor conduct cone confess confetti confirm conflict confuse connect
conquer consent consider consist console constant consult consume contact contain content contest
context continue contract contrast control convert convey convince convoy cook cooked cooker cookie
cooking cool cooler coop cope copper copy coral cord core cork corn corner cornet correct corridor
cosmic cosmos cost costly costume cottage cotton cottony couch cougar cough could council count
counter country county couple coupon courage courier course court cousin cove cover covet coward
cowboy cows coyote cozy crab crack cracker cradle craft cram cramp crane crank crash crate crater
cravat crave crawl crayon craze crazy creak cream crease create creative creator creature credit
creek creep crepe crept crescent crest crew crib cricket cried crime crimson crisis crisp critic
critical croak crochet crocus crook crop cross crossing crouch crow crowd crown crucial crude cruel
cruise crumb crumble crunch crush crust crutch crystal cube cubs cuckoo cucumber cuddle cuff culture
cunning cupboard cupcake cups curb cure curious curl curly currant currency current curry curse
cursor curtail curtain curve cushion custard custom customer cute cutlery cycle cyclist cyclone
cylinder cymbal dabble daffodil dagger daily dainty dairy daisy damage dame damp dance dancer
dancing danger dangle dare daring dark darken darkness darling darn dart dash data database date
daughter dawn daydream daylight days daytime daze dazzle dead deadline deaf deal dealer dear death
debate debris debt debut decade decay december decent decide decimal decision deck declare decline
decor decorate decoy decrease deduce deed deem deep deeply deer default defeat defect defend defense
define definite defy degree delay delete delicate delight deliver delivery delta demand demon denial
denim dense dent dental dentist deny depart depend deposit depot depth deputy derive descend
describe desert deserve design designer desire desk despair despite dessert destiny destroy detach
detail detect detour develop device devil devote dewdrop diagram dial dialog diamond diary dice
diesel diet differ digest digit digital dignity dill dime dimple dine diner dinghy dining dinner
dinosaur diploma direct director dirt dirty disagree disaster disc discard disco discount discover
discuss disease disguise dish dishes disk dislike dismal dismiss display dispute distance distant
distinct district disturb ditch dive diver diverse divide divine dizzy dock doctor document dodge
does dogs doing doll dollar dolphin domain dome domestic domino donate done donkey donor donut
doodle doom door doorbell doormat doorstep doorway dormant dose dots double doubt dough doughnut
dove down downhill download downtown doze dozen drab draft drag dragon drain drake drama dramatic
drank drape draw drawer drawing drawl drawn dread dream dreamer dreary drench dress dressed dresser
dribble dried drift drill drink drip drive driven driver driveway drizzle drone drool droop drop
drought drove drown drowsy drum drummer drums dryer dual duck duckling duct duel duet duke dull
dummy dump dumpling dune dungeon dunk during dusk dust duster dusty duty duvet dwarf dwell dynamic
dynasty each eager eagle earl earlier early earmuff earn earnest earring ears earth ease easel
easier easily east easter eastern easy eaten eating ebony echo eclair eclipse ecology economy edge
edible edit edition editor educate eerie effect effort eggnog eggplant eggs eggshell eight eighteen
eighth eighty either eject elapse elastic elbow elder elderly elect election electric elegant
element elephant elevate elevator eleven elite else elude elves email embark embassy ember emblem
embrace emerald emerge emotion emperor emphasis empire employ employee empty enable enact enamel
enchant enclose encode encore ended ending endless endure enemy energy engage engine engineer
engrave enhance enjoy enlarge enormous enough enrich enroll ensure enter entire entirely entrance
entry envelope envy epic episode equal equation equator equip erase eraser erode errand error erupt
escape escort essay essence estate esteem estimate eternal ethic even evening event ever every
everyday everyone evidence evident evil evoke evolve exact exactly exam examine example exceed excel
except excess exchange excite excited exciting exclaim exclude excuse exercise exhale exhaust
exhibit exile exist exit exotic expand expect expel expense expert expire explain explode explore
explorer export expose express extend extent external extinct extra extract extreme eyebrow eyelash
eyelid eyes fable fabric face facet facility fact factor factory fade fail failure faint fair fairly
fairy faith faithful fake falcon fall fallen fallow false falter fame familiar family famine famous
fancy fanfare fang fans fantasy fare farewell farm farmer farther fashion fast fasten faster fatal
fate father fathom fatigue faucet fault favor favorite fawn fear fearful fearless feast feat feather
feature february federal feeble feed feedback feel feeling feet fell fellow felt female fence fend
fennel fern ferret ferry fertile festival festive fetch feud fever fewer fiber fickle fiction fiddle
fidget field fiend fierce fiery fifteen fifth fifty fight fighter figs figure file fill fillet film
filter filth final finale finally finance finch find finding fine finger finish finite fire firefly
fireman fireside firewood firework firm first fish fisher fishing fist fitness five fixed fixture
fizz fizzy fjord flag flair flake flaky flame flaming flamingo flank flannel flap flare flash flask
flat flatten flatter flavor flaw flea fleck fled flee fleece fleet flesh flew flex flexible flick
flicker flight flimsy flinch fling flint flip flipper flirt float flock flood floor flop flora
floral florist floss flour flourish flow flowed flower flowers flown fluent fluff fluffy fluid fluke
flung flurry flush flute flutter flyer flying foal foam focus foggy foil fold folder foliage folk
folklore follow folly fond font food fool foolish foot football footpath footstep forage forbid
force ford forecast forehead foreign forest forever forge forget forgive forgot fork form formal
format former formula fort forth fortress fortune forty forum forward fossil foster fought foul
found founder fountain four fourteen fourth fowl foxes foyer fraction fragile fragment fragrant
frail frame frank frantic fraud fray freak freckle free freedom freely freeway freeze freezer
freezing freight frenzy frequent fresh fret friction friday fridge fried friend friendly fries
fright frighten frigid frill fringe frisky frock frog frolic from front frontier frost frosting
frosty froth frown froze frozen frugal fruit fudge fuel full fully fumble fume function fund fungus
funnel funny furious furnace furnish furrow furry further fury fuse fuss fussy future fuzzy gadget
gain gala galaxy gale gallery gallon gallop gamble game games gander gang gape garage garbage
gardener gargle garland garlic garment garnet garnish gasp gate gateway gather gauge gauze gave gaze
gazebo gazelle gear gecko geese gems gene general generate generous genie genius genre gentle gently
genuine geology geometry gerbil germ gesture geyser ghost giant gift gifted gigantic giggle gill
ginger giraffe girl give given giving glacial glacier glad glade glamor glance gland glare glass
glasses glaze gleam glee glen glide glider glimmer glimpse glint glisten glitter global globe gloom
gloomy glorious glory gloss glossy glove gloves glow glowing glue glum gnat gnaw gnome goal goalie
goat gobble goblet goblin goes goggles going gold golden goldfish golf gondola gone gong good
goodbye goodness goods goofy goose gopher gorge gorgeous gorilla gosling gossip gourd govern
governor gown grab grace graceful grade gradual graduate grain gram grammar grand grandma grandpa
granite granny granola grant grape graph graphic grasp grass grassy grate grateful grater grave
gravel gravity gravy gray graze grease great greatly greed greedy green greet greeting grew grey
grid griddle grief grieve griffin grill grim grime grin grind grip grit grizzly groan grocer grocery
groom groove gross grotto grouch ground group grouse grove grow growl grown growth grub grudge gruff
grumble grumpy grunt guard guardian guava guess guest guidance guide guild guilt guilty guitar gulf
gull gully gulp guppy guru gush gust gusty gutter habit habitat hack haddock haiku hail hair haircut
hairy half halfway halibut hall hallmark hallway halo halt halve hamlet hammer hammock hamper
hamster hand handbag handbook handful handle handsome handy hang hangar hanger happen happily happy
harbor hard hardly hardware hardy hare harm harmful harmless harmony harness harp harpoon harsh
harvest hash hassle haste hasty hatch hatchet hate hats haul haunt have haven having havoc hawk
haystack hazard haze hazel hazelnut hazy head headache heading headline heal health healthy heap
hear heard hearing heart hearth hearty heat heater heath heather heave heaven heavily heavy hectic
hedge hedgehog hedgerow heed heel hefty height heir held helium hello helm helmet help helper
helpful helpless hence herald herb herd here heritage hermit hero heroic heroine heron herring
herself hesitate hexagon hiccup hidden hide hideout high highland highly highway hike hiker hiking
hill hillside hilltop hilly himself hind hinder hinge hint hippo hire hiss historic history hitch
hive hoard hoarse hoax hobble hobby hockey hoist hold holder hole holiday hollow holly holy home
homeland homemade homesick homework honest honesty honey honk honor hood hoof hook hoop hoot hope
hopeful hopeless hopped hopper horizon hormone horn hornet horrible horrid horror horse horses hose
hospital host hostage hostel hostess hostile hotdog hotel hound hour hourly house housing hover
however howl huddle huff huge hull human humble humid humor hump hunch hundred hung hunger hungry
hunt hunter hurdle hurl hurry hurt husband hush husk husky hustle hutch hybrid hydrant hydrogen
hyena hymn hyphen iceberg icebox icicle icing icon idea ideal identify identity idiom idle idol
igloo ignite ignore iguana illegal illness illusion image imagine imitate immense immune impact
impair imperial imply import impose impress imprint improve impulse inch incident incline include
income increase indeed index indicate indigo indoor indoors industry infant infer infinite inflate
inform inhabit inhale inherit initial inject injure injury inkwell inland inlet inner innocent input
inquire insect insert inside insight insist inspect inspire install instance instant instead
instinct instruct insult insure intact intend intense intent interest interior internal internet
interval into invade invent inventor invest invite invoice involve inward iris iron irony island
isle isolate issue italic itch item itself ivory jackal jacket jackpot jade jagged jaguar jail
janitor january jargon jars jasmine jaunt javelin jaws jazz jealous jeans jeep jeer jelly jerk
jersey jest jester jets jetty jewel jewelry jiffy jigsaw jingle jobs jockey jogger join joint joke
joker jolly jolt jostle journal journey joust jovial joyful joyous jubilee judge judo juggle juggler
juice juicy jukebox july jumble jumbo jump jumper junction june jungle junior juniper junk jupiter
jury just justice justify kale kangaroo karate kayak kebab keel keen keep keeper keepsake kelp
kennel kept kernel kestrel ketchup kettle keyboard keyhole keynote keypad keys khaki kick kidney
kids kiln kilo kilt kimono kind kindle kindly kindness king kingdom kings kinship kiosk kipper kiss
kitchen kite kitten kitty kiwi knack knapsack knead knee kneel knelt knew knife knight knit knitting
knives knob knock knoll knot know known knuckle koala label labor lace lack lacquer ladder laden
ladies ladle lady ladybug lagging lagoon laid lair lake lamb lame lament lamp lance land landing
landlord landmark lane language lanky lantern lapel lapse laptop larch lard larder large largely
larger lark larva lasagna laser lash lasso last lasting latch late lately later latest lather
latitude latte latter lattice laugh laughter launch laundry laurel lava lavatory lavender lavish
lawful lawn laws lawyer layer layout lazy lead leader leading leaf leaflet leafy league leak lean
leap learn learned learner lease leash least leather leave leaves lecture ledge ledger leek left
leftover legacy legal legend legion legs leisure lemming lemon lemonade lemur lend length lens
lentil leopard leotard less lesson letter letters lettuce level lever liable liar liberal liberty
library license lichen lick licorice lids life lifeboat lifetime lift light lighter lighting lightly
like likely likewise lilac lily limb limber lime limerick limit limp line linear linen liner linger
lining link lint lion lioness lips lipstick liquid list listen listener liter literal literary
litter little live lively liver livid living lizard llama load loaf loan loaves lobby lobster local
locate location lock locker locket locust lodge loft lofty logic logical logo logs lollipop lone
lonely long longer look lookout loom loop loose loosen loot lord lore lose loser loss lost lotion
lots lottery lotus loud loudly lounge love lovely lover loving lower lowest loyal loyalty lucid luck
lucky luggage lull lullaby lumber lump lunar lunch lung lunge lurch lure lurk lush lute luxury
lychee lying lynx lyre lyric lyrics macaroni macaw machine mackerel madam made madness maestro
magazine magenta magic magical magician magma magnet magnetic magnify magnolia magpie mahogany maid
maiden mail mailbox main mainland mainly maintain maize majestic majesty major majority make maker
makeup making male mall mallard mallet malt mammal mammoth manage manager manatee mandarin mandate
mandolin mane manger mangle mango mania manner manor mansion mantel mantle manual many maple maps
marathon marble march mare margin marigold marina marine mark marker market marmot maroon marriage
married marrow marry mars marsh marshal mart marten martial marvel mascot mash mask mason mass
massage massive mast master match mate material math matrix matter mattress mature maximum maybe
mayor maze meadow meager meal mean meander meaning meant measure meat mechanic medal meddle media
medical medicine medieval medium medley meek meerkat meet meeting mellow melody melon melt melted
member memo memoir memory menace mend mental mention mentor menu meow merchant mercury mercy mere
merely merge merit mermaid merry mesh mess message messy metal metaphor meteor meter method metric
metro mice midday middle midnight midst midway might mighty migrate mild mile military milk milky
mill miller million mime mimic mince mind mindful mine miner mineral mingle minimal minimum minister
mink minnow minor mint minus minute miracle mirage mirror mirth mischief miser misery mishap miss
missile missing mission mist mistake mister misty mitt mitten mixer mixture moan moat mobile mock
mode model modem moderate modern modest modify module moist moisture molar mold mole molecule molten
moment momentum monarch monday money mongoose monitor monk monkey monsoon monster month monthly
monument mood moody moon moonbeam moonlit moor moose moped moral morale more moreover morning morsel
mortal mortar mosaic mosque mosquito moss mossy most mostly motel moth mother motion motive motor
motto mound mount mountain mourn mouse mousse mouth move movement movie moving mower much muck
muddle muddy muffin muffle muffler mugs mulberry mulch mule multiple multiply mumble mummy munch
mural murky murmur muscle muse museum mush mushroom music musical musician musk mussel must mustang
mustard muster musty mute mutter mutton mutual muzzle myself mystery mystic myth nail naive name
namely nanny napkin narrate narrator narrow narwhal nasty nation national native natural nature
naughty nautical naval navel navigate navy near nearby nearly neat nebula neck necklace nectar need
needle negative neglect neighbor neither neon nephew neptune nerve nervous nest nestle nets nettle
network neutral never newborn newly news newt next nibble nice nicely niche nickel nickname niece
nifty night nightcap nightly nimble nine nineteen ninety ninja ninth nitrogen noble nobody node
noise noisy nomad nominate none nonsense noodle nook noon normal normally north northern nose
nostril nosy notable notation notch note notebook noted notes nothing notice notify notion noun
nourish novel novelty november novice nowhere nozzle nuclear nudge nugget numb number numeral
numerous nurse nursery nurture nutmeg nuts nutshell nylon oars oasis oath oatmeal oats obedient obey
object oblige oblong oboe obscure observe observer obstacle obtain obvious occasion occupy occur
ocean ocelot octagon octave october octopus oddity oddly odds odor offend offense offer office
officer official offset offshore often ogre oily ointment okay older oldest olive omelet omen omit
once onion online only onset onto onward ooze opal opaque open opener opening openly opera operate
operator opinion opponent oppose opposite optic optimism option optional oracle oral orange orator
orbit orca orchard orchid ordeal order orderly ordinary oregano organ organic organize origami
origin original oriole ornament ornate orphan osprey ostrich other otter ought ounce ours outback
outburst outcome outdoor outdoors outer outfit outing outlaw outlet outline outlook outpost output
outside outward oval oven over overall overcast overcoat overcome overdue overflow overhead overlap
overlook overseas overtime owed owing owlet owls owner oxen oxygen oyster ozone pace pacific pack
package packet pact paddle paddock paddy padlock page pageant pagoda paid pail pain painful paint
painter painting pair pajamas palace palate pale palette palm pamper pamphlet pancake panda pane
panel pang panic panorama pans pansy pant panther pantry pants papaya paper paprika papyrus parable
parade paradise paradox parakeet parallel parasol parcel parch pardon parent parish park parka
parking parlor parody parrot parsley parsnip part partial particle partly partner parts party pass
passage passed passing passion passive passport password past pasta paste pastel pastime pastor
pastry pasture patch patent path pathway patience patient patio patriot patrol patron patter pattern
pause pave pavement pavilion pawn paws payment peace peaceful peach peacock peak peal peanut pear
pearl peas peasant peat pebble pecan peck peculiar pedal peek peel peep peer pelican pellet pelt
penalty pencil pendant pending pendulum penguin pennant penny pens pension pentagon peony people
pepper perceive percent perch perfect perform perfume perhaps peril period perish perks perky permit perms
persist person personal persuade pest pester pesto petal petite petrol pets petty petunia pewter
phantom pharmacy phase pheasant phoenix phone photo phrase physical physics pianist piano piccolo
pick picket pickle picnic picture piece pier pierce pies pigeon piglet pigment pigs pigtail pike
pile pilgrim pill pillar pillow pilot pimple pinch pine pinecone pink pinnacle pins pint pioneer
pipe pipeline piper piranha pirate pistol piston pitch pitcher pitfall pity pivot pixel pixie pizza
place placid plague plaid plain plan plane planet plank planner plant planter plaque plasma plaster
plastic plate plateau platform platinum platter platypus play player playful playmate plaza plea
plead pleasant please pleased pleasure pleat pledge plenty pliers plod plop plot plover plow ploy
pluck plug plum plumage plumber plume plump plunder plunge plural plus plush plywood poach pocket
podium poem poet poetic poetry point pointer poise poison poke poker polar polarity pole police
policy polish polite politics polka poll pollen pollute polo polygon poncho pond ponder pony
ponytail poodle pool poor popcorn poplar poppy popular porch pore pork porpoise porridge port
portable portal porter porthole portion portrait portray pose posh position positive possess
possible possibly possum post postage postal postcard poster postman postpone posture posy potato
potent potion pots potter pottery pouch poultry pounce pound pour pout poverty powder powdery power
powerful practice prairie praise prance prank prawn pray prayer preach precious precise predator
predict preface prefer prefix premier premium prepare presence present preserve press pressure
presume pretend pretty pretzel prevail prevent preview previous prey price prick prickle pride
priest primary primate prime primrose prince princely princess print printer prior priority prism prison
prisoner privacy private prize probable probably probe problem proceed process prod produce producer
product profile profit profound program progress project prolong promise promote prompt prone prong
pronoun proof prop propel proper properly property prophet proposal propose prose prospect prosper
protect protein protest proud prove proverb provide province provoke prow prowl prudent prune public
publish puck pudding puddle puff puffin puffy pull pulley pulp pulse puma pump pumpkin punch
punctual pungent punish punt puny pupil puppet puppy purchase pure purely purify purple purpose purr
purse pursue pursuit push putty puzzle pyramid python quack quail quaint quake qualify quality
quantity quarrel quarry quart quarter quartet quartz quay queasy queen quell quench query quest
question queue quiche quick quickly quiet quietly quill quilt quince quip quirk quit quite quiver
quiz quota quote rabbit rabble raccoon race racer racing rack racket radar radial radiant radiate
radiator radical radio radish radius raffle raft rafter rage ragged raid rail railing railroad
railway rain rainbow raincoat raindrop rainfall rainy raise raisin rake rally ramble ramp rampart
ranch random rang range ranger rank ransom rant rapid rapidly rapids rare rarely rascal rash rasp
rate rather rating ratio ration rational rats rattle rave raven ravine ravioli rays razor reach
react reaction read reader readily reading ready real realism reality realize really realm reap rear
reason rebel rebound rebuild recall receipt receive receiver recent recently recess recipe recital
recite reckless reckon recline record recorder recover recovery recruit recycle redeem reduce
redwood reed reef reek reel refer referee refill refine reflect reflex reform refrain refresh refuge
refund refuse regain regal regard regatta region regional register regret regular rehearse reign
rein reindeer reject rejoice relate relation relative relax relay release relevant reliable relic
relief relieve relish rely remain remark remedy remember remind reminder remnant remote remove
render renew renown rent rental repair repay repeat repel replace replay replica reply report
reporter reptile republic request require rescue research resemble resent reserve reset reside
resident resign resin resist resolve resort resource respect respond response rest restless restore
restrict result resume retail retain retina retire retreat retrieve return reunion reveal revel
revenge revenue reverse review revise revival revive revolt revolve reward rewind rewrite rhino
rhombus rhubarb rhyme rhythm ribbon ribs rice rich riches riddle ride rider ridge riding rife rifle
rift right rigid rind ring rink rinse riot ripe ripen ripple rise risen rising risk risky rite
ritual rival river rivet road roadside roam roar roast robber robe robin robot robust rock rocked rocker
rocket rocky rode rodent rodeo rogue role roll roller romance romantic romp roof rooftop rook rookie
room roomy roost rooster root rope rose rosebud rosemary roster rosy rotate rotation rote rotor
rotten rouge rough roughly round rouse route router routine rove rover rowboat rowdy rower rows
royal royalty rubber rubbish rubble ruby rudder rude ruffle rugby rugged rugs ruin rule ruler rumble
rummage rumor rung runner running runway rural ruse rush rust rustic rustle rusty sack sacred sadden
saddle sadly sadness safari safe safely safety saffron saga sage said sail sailboat sailing sailor
saint sake salad salami salary sale saline saliva salmon salon saloon salsa salt salty salute
salvage same sample sand sandal sandbox sandwich sandy sane sang sank sapling sapphire sardine sash
satchel satin satire satisfy saturday saturn sauce saucepan saucer sauna sausage savage savanna save
saving savor savory sawdust saying scaffold scald scale scallop scalp scamper scan scandal scant
scar scarce scare scarf scarlet scary scatter scenario scene scenery scenic scent schedule scheme
scholar school schooner science scissors scoff scold scone scoop scoot scooter scope scorch score
scorn scorpion scour scout scowl scramble scrap scrape scratch scrawl scream screech screen screw
scribble scribe script scroll scrub scruffy scuba scuff sculpt scurry seabed seabird seafood seagull
seahorse seal seam seaman seaport sear search seas seashell seashore seasick seaside season seasonal
seat seaward seaweed second secret section sector secure security sedan seed seedling seeds seeing
seek seem seen seep seesaw segment seize seldom select self selfish sell seller semester seminar
senate senator send senior sense sensible sensor sent sentence sentry separate sequel sequence
sequin serenade serene sergeant serial series serious sermon serpent servant serve server service
sesame session setback sets setting settle settler seven seventh seventy sever several severe sewer
sewing shabby shack shade shadow shady shaft shaggy shake shaken shaky shall shallot shallow sham
shame shampoo shamrock shape shard share shark sharp sharpen shatter shave shawl shear sheath shed
sheen sheep sheepdog sheer sheet shelf shell shelter shelve shelves shepherd sherbet sheriff shield
shift shimmer shin shine shingle shiny ship shipment ships shipyard shirt shiver shoal shock shoe
shoelace shoes shone shook shoot shop shopper shopping shore short shortage shortcut shorten shortly
shorts shot should shoulder shout shove shovel show showed shower shown showy shrank shred shrew
shrewd shriek shrill shrimp shrine shrink shrivel shroud shrub shrug shudder shuffle shun shut
shutter shuttle sibling sick sickle side sidewalk sideways siege siesta sieve sift sigh sight sign
signal signpost silence silent silently silk silky sill silly silo silt silver similar simmer simple
simply since sincere sing singed singer singes singing single singly singular sinister sink siren sister site
sitting situate sixteen sixth sixty size sizzle skate skater skeleton sketch skewer skid skier skies
skiing skill skilled skillet skillful skim skin skinny skip skipper skirt skit skull skunk skylark
skylight skyline slab slack slam slang slant slap slash slate sled sledge sleek sleep sleeper sleepy
sleet sleeve sleigh slender slept sleuth slice slick slid slide slight slightly slim slime sling
slink slip slipped slipper slippery slit slither sliver slogan slope sloppy slosh slot sloth slouch
slow slowly sludge slug slumber slump slung slur slurp slush smack small smart smash smear smell
smile smirk smith smock smog smoke smoky smooth smoothie smother smudge smug snack snag snail snake
snap snare snarl snatch sneak sneaker sneer sneeze sniff snip snob snoop snooze snore snorkel snort
snout snow snowball snowbank snowbird snowdrop snowfall snowing snowman snowmelt snowmen snowplow
snowshoe snowsuit snowy snub snug snuggle soak soap soar sober soccer social society sock socket
socks soda sodium sofa soft soften softly software soggy soil solar sold soldier sole solely solemn
solid solitary solo solstice solution solve somber some somebody someday somehow someone sometime
somewhat sonar sonata song songbird sonic sonnet sons soon soot soothe soprano sorbet sorcerer
sorcery sore sorrow sorry sort sought soul sound soup sour source south southern souvenir sown
soybean space spacious spade span spaniel spanner spans spare spark sparkle sparred sparrow spars sparse spasm
spat spatial spats spatter spatula spawn speak speaker spear special species specific specimen speck
spectrum speech speed speedy spell spelling spend spent sphere sphinx spice spicy spider spike spill
spin spinach spinal spindle spine spiral spire spirit spit spite splash splendid splint splinter
split spoil spoke spoken sponge sponsor spook spooky spool spoon spore sport spot spotless spouse
spout sprain sprang sprawl spray spread spree sprig spring sprinkle sprint sprite sprout spruce
sprung spun spur spurt squab squad squall square squash squat squawk squeak squeal squeeze squid squint
squire squirm squirrel squirt stab stable stack stadium staff stag stage stagger stain stair stairs
stairway stake stale stalk stall stallion stamina stammer stamp stampede stance stand standard
standing stanza staple star starch stardom stardust stare starfish stark starless starling starlit
starry stars starship start starter startle starve stash state stated static station statue stature
status stay steadily steady steak steal stealth steam steamer steed steel steep steeple steer
stellar stem stencil step steppe stereo sterile sterling stern stew steward stick sticker sticky
stiff stifle still stilt sting stingray stink stint stir stirrup stitch stoat stock stocking stoke
stole stolen stomach stomp stone stony stood stool stoop stop stopper storage store storey stork
storm stormy story stout stove stow straight strain strait strand strange stranger strap strategy
straw stray streak stream street strength stress stretch strict stride strife strike striking string
strip stripe strive strode stroke stroll strong strongly struck struggle strum strung strut stub
stubborn stuck student studio study stuff stuffy stumble stump stun stung stunning stunt sturdy
style stylish subdue subject sublime submit subside subtle subtract suburb subway succeed success
such sudden suddenly suds suede suffer suffix sugar suggest suit suitable suitcase suite sulfur sulk
sullen sultan summary summer summit summon sunbeam sunburn sundae sunday sundial sundown sung sunk
sunken sunlight sunlit sunny sunrise sunroof sunset sunshine sunspot suntan super superb superior
supper supple supplier supply support suppose supreme sure surely surf surface surfer surge surgeon
surgery surname surpass surplus surprise surround survey survival survive survivor sushi suspect
suspend suspense sustain swab swallow swam swamp swan swap swarm swat sway swear sweat sweater sweep
sweeper sweet sweeten sweetie sweetly swell swept swerve swift swim swimmer swimming swimsuit swine
swing swipe swirl swish switch swivel swollen swoon swoop sword swore sworn swung sycamore syllable
symbol symmetry sympathy symphony symptom synonym syntax syringe syrup system tabby table tablet
tack tackle taco tact tactic tadpole tags tail tailor taint take taken takeoff taking tale talent
talk tall tally talon tame tandem tang tangent tangle tango tangy tank tanker tantrum tape taper
tapestry tapir tardy target tariff tarnish tart tartan task tassel taste tasty tattoo taught taunt
taut tavern tawny taxes taxi teach teacher teaching teacup teak teal team teammate teamwork teapot
tear teardrop tease teaspoon teatime teddy tedious teem teen teenager teeth telegram tell teller
temper tempest template temple tempo tempt tenant tend tendency tender tendon tennis tenor tense
tension tent tentacle tenth tepid term terminal termite tern terrace terrain terrible terrier
terrific terrify terror test testify tether text textbook textile texture than thank thankful thanks
that thatch thaw theater theft their them theme then theory therapy there thermal thermos these
thesis they thick thicket thief thigh thimble thin thing think third thirst thirsty thirteen thirty
this thistle thorn thorough those though thought thousand thrash thread threat threaten three threw
thrift thrill thriller thrive throat throb throne throng throttle through throw thrown thrush thrust
thud thumb thump thunder thursday thus thyme tiara tick ticker ticket tickle tidal tide tidings tidy
tied tier ties tiger tight tighten tights tile till tilt timber time timeless timely timer timid
timing tinder tinge tingle tinker tinsel tint tiny tips tiptoe tire tired tissue titan title toad
toast toasted toaster toboggan today toddler toes toffee tofu toga together toggle toil toilet token
told tolerate toll tomato tomb tomcat tomorrow tone tongs tongue tonic tonight tonsil took tool
toolbox toot tooth topaz topic topping topple tops torch tore torment torn tornado torpedo torrent
torso tortilla tortoise toss total totally tote totem toucan touch touchy tough tour tourism tourist tousle
toward towards towel tower town township toxic toys trace track tracks tract tractor trade trader
traffic tragedy tragic trail trailer train trainer training trait traitor tram tramp trample trance
tranquil transfer transit transmit trap trapdoor trapeze trash trauma travel traveler trawl tray
treacle tread treason treasure treasury treat treaty treble tree trees treetop trek trellis tremble
tremor trench trend trestle trial triangle tribal tribe tribute trick trickle tricky tricycle
trident tried trifle trigger trill trillion trilogy trim trinket trio trip triple triplet tripod
trite triumph trivia trivial troll trolley trombone troop trooper trophy tropic tropical trot
trouble trough troupe trousers trout trowel truce truck trudge true truffle truly trumpet trunk
trust trusty truth truthful trying tuba tube tuck tuesday tuft tugboat tuition tulip tumble tumbler
tummy tuna tundra tune tunic tunnel turban turbine turf turkey turmoil turn turning turnip turnout
turret turtle tusk tussle tutor tutorial tutu tuxedo twang tweak tweed tweet tweezers twelfth twelve
twenty twice twig twilight twin twine twinge twinkle twirl twist twister twitch twitter tycoon type
typhoon typical typist typo tyrant ugly ukulele ulcer ultimate ultra umbrella umpire unable unaware
unbroken uncanny uncle unclear uncommon uncover under undergo underway undo undone uneasy uneven
unfair unfold unhappy unicorn unicycle uniform unify union unique unison unit unite united unity
universe unjust unkind unknown unless unlike unlikely unload unlock unlucky unpack unravel unreal
unrest unruly unsafe unseen untidy untie until untold unusual unveil unwind unwrap upbeat update
upgrade uphill uphold upkeep upland uplift upload upon upper upright uproar uproot upset upside
upstairs upstream uptown upward urban urchin urge urgent usable usage used useful useless user usher
using usual usually utensil utility utmost utopia utter vacancy vacant vacation vaccine vacuum vague
vain vale valet valiant valid valley valor valuable value valve vampire vane vanilla vanish vanity
vapor variable varied variety various varnish vary vase vast vault veal vector veer vegan vehicle
veil vein velocity velvet vendor veneer venom vent venture venue venus veranda verb verbal verdict
verge verify verse version versus vertical very vessel vest veteran veto viable vial vibrant vibrate
vice vicinity vicious victim victor victory video view viewer vigil vigor viking vile villa village
villain vine vinegar vineyard vintage vinyl viola violent violet violin viper viral virtual virtue
virus visa visible vision visit visitor visor vista visual vital vitamin vivid vixen vocal vocation
vogue voice void volcano vole volley volt voltage volume vortex vote voter vouch voucher vowel
voyage voyager vulture wacky waddle wade wafer waffle waft wage wager wagon wagtail wail waist wait
waiter waiting waitress wake waken walk walker walking walkway wall wallaby wallet wallow walnut
walrus waltz wand wander wanderer wane want wanted warble warbler ward warden wardrobe ware warfare
warm warmer warmly warmth warn warning warp warrant warren warrior wars wart warthog wary wash
washer washing wasp waste watch watchdog watchful water watery watt wave waver waves wavy waxy ways
wayward weak weaken weakness wealth wealthy wean weapon wear weary weasel weather weave weaver
webcam webs website wedding wedge weed weeds week weekday weekend weekly weep weevil weigh weight
weir weird welcome weld welfare well went wept were werewolf west western wetland wetsuit whack
whale wharf what whatever wheat wheel wheeze when whenever where whereas wherever whether whey which
whiff while whim whimper whimsy whine whip whirl whisk whisker whisper whistle white whittle whiz
whoever whole wholly whom whoop whose wick wicked wicker wicket wide widely widen widget widow width
wield wife wiggle wild wildcat wildfire wildlife wildly will willing willow wilt wily wince winch
wind winded winder winding windmill window windpipe windy wine wing winged wings wingspan wink
winner winning winter wintry wipe wiper wire wireless wiry wisdom wise wisely wish wishbone wishful
wisp wistful witch with withdraw wither within without witness witty wives wizard wobble wobbly woke
woken wolf wolves woman wombat women wonder wood wooden woodland woods woodwind woodwork woody woof
wool woolen woolly word wording wordy wore work workbook worker working workout workshop world worm
worn worried worry worse worship worst worth worthy would wound wove woven wrangle wrap wrapper
wrath wreath wreck wren wrench wrestle wriggle wring wrinkle wrist writ write writer writhe writing
written wrong wrote wrung yacht yank yard yarn yawn year yearbook yearly yearn yeast yell yellow
yelp yeti yield yodel yoga yogurt yoke yolk yonder yore young younger your yours yourself youth
youthful yule yummy zany zeal zealous zebra zenith zephyr zero zest zesty zigzag zinc zinnia zipper
zither zodiac zombie zone zoology zoom zucchini
