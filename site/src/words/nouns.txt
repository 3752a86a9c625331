abbey abbot ability abode absence abyss academy accident achievement acid acorn acre acrobat action
activity actor actress ad adage adapter adder addict addition administration admiral admirer adult
advantage advent adventure adverb advertisement adviser affair affection afternoon agency agenda
agent agony agreement aide ailment airline airplane airport airship aisle album alcove alder ale
algorithm alias alibi alien alley alliance alloy almanac almond alp alphabet altar alternative alto
amateur ambition amendment amulet analysis/analyses analyst ancestor anemone angel angler animal
ankle annex anniversary announcement annual ant antelope antenna anthem antic antique antler anvil
aorta apartment ape aperture apex apology app appearance appetite apple applicant application
appointment apricot apron apse arbor arcade archer architect archive archway area arena argument
aria ark armada armchair armful armor armpit army aroma arrangement arrival arrow art artery article
artifact artist ash ashtray aside asp aspect aspen ass assault assembly asset assignment assistant
association assumption aster athlete atlas atmosphere atoll atom attacker attention attic attitude
attorney attraction attribute auction audience auger auk aunt auntie aura authority auto autumn
avenue aviator avocado awareness awl awning ax axiom axle
babe baboon baby bachelor backbone background backpack backup backyard bagel baker bakery balcony
ball ballad ballet ballot ballroom balm bamboo banana bandit bane bangle banjo banker banner banquet
barber bard barn barnacle baron barrel barrier barrow baseball basement basin basket bass bassoon
bast bath bathroom bathtub baton battery battlefield bauble bayou bazaar beacon beagle beak beaker
bean bearer beast beater beau beauty beaver bedroom bedside bedtime bee beech beehive beer beet
beetle beggar beginner beginning being belfry belief belle belly beret berg berry beverage bevy bib
bible bicep bicycle bier bigot biker billion binder biography biped birch bird birdie birth birthday
biscuit bishop bistro blackbird blacksmith bladder blade blazer blemish blender blessing blimp blip
blizzard blob bloc blog bloke blonde blotch blouse blower blueberry blurb boa boar boarder boater
bobbin bodice body boiler bola bole boll bolster bonbon bonfire bongo bonnet bonus bookcase booklet
bookshop bookworm boon boor booth bosom bot bottom bough boulder boulevard boundary bounty bouquet
bout bower bowler boxer boy boyfriend bra bracelet bracket brad brae brain bramble brat breaker
breakfast breast breath brewer briar bride brie brig brigade brink brooch broom broth brother brow
brownie browser brunch brute bucket buddy buffalo buffet buggy bugle builder building bulb bull
bulldog bullet bum bumblebee bumper bun bungalow bunker bunny bur bureau burg burger burglar burial
burner burr burro bus bush bushel business butcher butler butte buttercup butterfly buyer buzzard
buzzer bye bylaw byre byte byway
cab cabbage cabin cabinet caboose cad caddy cadet cafe cairn calculation calendar calf/calves caller
cam camel cameo camera cameraman/cameramen campaign camper campfire campus canal canary cancer
candidate candle candy cannon canoe canon canopy canteen canter canvas canyon capability cape
capital capsule caption captive car caramel carat caravan carb cardinal career cargo/cargoes
carnation carnival carpenter carriage carrier carrot carter carton cartoon carver cascade cashew
cashier casino cask casket cassette caste caster castle cat catalog catastrophe category caterpillar
cathedral cavern cavity cay cedar ceiling celebration celebrity cell cellar cello cemetery census
cent centipede century cereal ceremony certificate chairman/chairmen chalet chamber champion
chandelier chapel chapter character charger chariot charity charmer charter chaser chasm chaw
cheater checker cheek cheese cheetah chef chemical chemist cherry cherub chest chestnut chick
chicken chief child/children childhood chili chimney chimp chimpanzee chin chipmunk chit chive
chocolate choice choir chopper chord chore chorus chub chum chump chunk church chute cider cigar
cinder cinema cipher circuit circumstance circus citizen city civilian clan clarinet classic
classmate classroom clause cleaner clearing cleat cleaver clef cleft cleric client cliff climate
climax climber clinic clipper clod closet cloth clothesline clove clover coal coalition coaster cob
cobbler cobra cobweb cockle cockroach cocktail coconut cocoon cod coda coder coffee coffer coffin
cog coif coincidence cola colander colleague collection college collie colon colonel colony colt
column coma combination combo comedian comedy comet comic comma commander commission commitment
committee communication community companion company comparison compass competition complaint
compliment component composer compound computer comrade con concept concert conch conclusion
condition condo condor conductor cone conference confession congress connection conscience
consequence consideration construction consul consumer container content contestant context
continent contraption controversy convent convention conversation convoy cooker cookie cooler coot
copier copper copse coral corgi corn cornet corporation corpse corral correction corridor corset
costume cot cote cottage cotton cougar council councilor counsel countess country county coup coupe
coupon courier courtesy courtyard cousin cove coven coward cowboy cowl coyote crab cracker crag
cranberry cranny crater cravat craw crayon creation creator creature creed creek creeper crepe
crescent crevice crick cricket crier crime criminal critic criticism critter crock crocodile crocus
crone crony crossing crossword crowbar crucible crumb crumpet crusade crutch crypt crystal cub
cuckoo cucumber cud cuisine culprit cult culture cupboard cupcake cur curate curator curd curfew
curio curler currant current cursor curtsy cusp custard custom customer cutie cutlass cutlet cutter
cyclist cyclone cylinder cymbal cynic cyst czar
dace dad daddy dado daffodil dagger dahlia dairy daisy dale dame damsel damson dancer dandelion
dandy danger darling database daughter day daydream deacon deadline dealer dean dear death debt
debtor decade decal decision decoration deed default defect defense definition degree deity deli
delicacy delivery dell delta deluge demo democracy demon den density dentist department departure
depot depth deputy derby descent description desk dessert destination destiny detective development
device devil dewdrop diagram dialect dialogue diameter diamond diaper diary dictionary difference
difficulty digger digit dike dilemma dill dime dimension dimple din diner dinghy dinner dinosaur
diode diploma dipper direction director directory dirge dirk disappointment disaster disc discipline
disco discovery discussion disease disk disorder district ditty diva divan diver division divot
document dodo doe doer dogma doily doll dollar dollop dolly dolphin dolt domain dome domino/dominoes
donkey donor donut door doorbell doorknob doorstep doorway dope dork dorm dory doughnut dove dowel
dowry doyen dozen drab dragon dragonfly drake dram drama drawer drawing dray dreamer dresser drinker
driver driveway droplet drought drove drover druid drummer drunk drupe dryad dryer duchess duchy
duckling duct dud dude due duet duff duffel duke dummy dumpling dun dunce dune dungeon duo duration
duster duty dwarf dweller dynamo dynasty
eagle ear earful earl earner earring earth earthquake earwig easel eater eave eclair economy eddy
edict edition editor education eel effort ego egret eider eight eighth elder election elegy element
elephant elevator eleven elf/elves elixir elk ell elm ember emblem embryo emerald emergency emigrant
emir emission emotion emperor empire employee employer employment empress emu enamel encore ending
enemy energy engine enigma ensign entrance entree entry envelope environment envoy eon epic episode
epoch/epochs equation equator era eraser ermine errand error essay essence establishment estate
ether ethic eve evening event evil evolution ewe ewer ex exam examination example exception excess
exhibition expanse expectation expedition expense expert explanation explorer explosion expression
extension extent exterior extra extreme eyeball eyebrow eyelash eyelet eyelid eyrie
fable fabric facade facet facility fact factory fad failure fair fairground fairy faith faker fakir
falcon fallback family famine fanatic fanfare fang fantasy farce farewell farmer farmhouse fart fat
fate father faucet faun favorite feat fedora fee feeder feeler feeling feint fellow felon felt
female femur fen fencer fender fern festival fete fetter fever fez/fezzes fiance fiasco fiat fiber
fiction fiddler fief fiend fiesta fife fifth fifty fig fighter filament fillet filly fin final
finale finch finder finding fingernail fingertip fir firefly fireman/firemen fireplace fireside
firework first fisher fisherman/fishermen fist fitter five fixer fixture fjord flab flagon flair
flamingo flan flannel flashlight flask flat flea fleet flier flight flint flipper floe florist
flounder flue fluid fluke flume flurry flute flyer foal fob foe folder folio folk follower folly
font food foot/feet football footnote footpath footprint footstep fop foray forecast forefinger
forehead forest forester forger format formation formula fort forte fortnight fortress fortune forty
forum fossil foundation founder foundry fount fountain four fourth fowl foyer fraction fragment
franc fraud freak freckle freedom freezer freight frenzy frequency friar friday fridge friend
friendship frieze frigate fright fritter frock frog frolic frond frontier fruit fryer fugue funeral
fur furnace fury future
gable gadget gaff gaffe gaggle gait gal gala galaxy gale galleon gallery galley gallon gambit
gambler gamer gander gap gar garage gardener gardenia garland garment garnet garret garter gasket
gateway gavel gazebo gazelle gazette gecko geek gem gender gene general generation generator genie
genius genre gent gentleman/gentlemen gentry geode gerbil germ geyser ghost ghoul giant gibbon gibe
gig gill gimmick gin ginger giraffe girder girdle girl girlfriend girth gist giver gizmo glacier
glade gland glass glen glider glitch glob globe glory glut glutton glyph gnat gnome gnu goal goalie
goat goatee gob goblet goblin god goddess goggle gold golfer gondola gondolier goner gong good
goodbye goody goon goose/geese gopher gorilla gospel gourd government governor gown grad grader
grail grain gram grammar grandchild/grandchildren grandfather grandma grandmother grandpa grandson
grange granny grape grapefruit grass grasshopper grater grave graveyard gravy grebe green greeting
grenade grid griddle grief griffin grimace grinder grocer grocery groin grotto grouch grouse grove
grower growth guardian guest guideline guild guinea guise guitar gulch gulf gullet gully gumdrop
gunner guppy guru gutter guy gym
habit habitat hacker haddock haft hag haiku hair haircut hairpin hake half/halves hall hallway halo
halter hamburger hamlet hammock hamster handbag handful handkerchief handshake hangar hanger hank
hardship hare harem harmony harpoon harpy harrow hart hasp hat hatchet hater hatter haunch haven
hayloft haystack hazel headache headband header heading headlight headline healer hearer hearing
hearse heart heartache heartbeat hearth heater heath heather heaven hedgehog heifer height heir
heiress heirloom heist helicopter hell hello helm helmet helper helping hen herb herder hermit
hero/heroes heroine heron herring hexagon hick hideout highlight highway hiker hill hillside hilltop
hilt hind hinterland hip hippo history hitter hive hob hobby hobo hock hod holder holiday holly
holster homeland honey honeymoon hoof/hooves hopper horde horizon hornet horror horse
horseman/horsemen horseshoe hospital hostage hostel hostess hotel hour hourglass household
housewife/housewives hovel hub hubbub hue hulk human hummingbird hundred hunk hunter hurrah
hurricane husband husky hut hutch hybrid hydra hydrant hyena hymn hyphen
ibex ibis iceberg icicle icing icon id idea ideal identity idiom idiot idler idol idyll igloo iguana
ill illness illusion image imagination immigrant imp impression improvement impulse incident income
indication individual industry infant infection inferno ingot ingredient inhabitant initial
initiative injury inkling inkwell inlay inlet inmate inn inner inning input inquiry insect inset
inside insider insight inspector installation instance instant instinct institution instruction
instrument intake integer intent intention interior intern interval interview intro introduction
invader invention inventor investment investor invitation invoice ion iota iris irony island isle
islet item ivory ivy
jackal jacket jackpot jade jag jaguar jailer jamb janitor jaunt javelin jay jeep jelly jellybean
jersey jester jetty jewel jeweler jiffy jigsaw job jock jockey jogger joiner joist joker journal
journalist jowl joy jubilee judgment jug juggler jumper junction jungle junior juniper juror jury
justice
kangaroo kayak kazoo kebab keeper keepsake keg kennel kerchief kernel kestrel kettle keyboard
keyhole keyword kicker kidney killer kiln kilo kilt kimono kind kindness king kingdom kiosk kipper
kit kitchen kite kitten kitty kiwi knack knapsack knave knell knife/knives knob knocker knoll
knuckle koala
lab laboratory labyrinth lad ladder lady ladybug lager lagoon lair laird lake lama lamb lamp
lamppost lancer landing landlady landlord landmark landscape lane language lantern lapel laptop
larch larder lark larva/larvae laser lass lasso lath lathe latte lattice laundry laurel law lawn
lawsuit lawyer layout lea leader leadership leaf/leaves leaflet league learner leather ledge ledger
lee leech leek leftover leg legacy legend legion legislature lei lemming lemon lemur lender length
lens lentil leopard lesson liar libel liberty librarian library lid liege lien life/lives lifeboat
lifestyle lifetime lifter lighter lighthouse lilac lily lima limb lime limerick limitation limo
limpet linden linen liner ling lining linnet lintel lion lioness lip liquid liquor lira listener
liter liver livery lizard llama loader loaf/loaves loafer lobe lobo lobster local locale location
loch/lochs locker locket locomotive locust lode lodger logger logo loin lollipop loner longing loo
lookout loon loophole looter lorry loser loss lot lotion lottery lotus louse/lice lout lover lullaby
luncheon lung lute luxury lynx lyre lyric
mac macaw mace madam madman/madmen mag magazine mage maggot magician magnet magpie maid maiden
mailbox mailman/mailmen main major maker malady male mall mallard mallet mallow malt mama mamba
mammal mammoth man/men manager mandolin mane manger mango/mangoes mania maniac manner manor manse
mansion mantel mantis mantle mantra manual manuscript maple marathon marble mare margin marigold
marina marine mariner marker marmot marriage marrow marsh marshal mart marten martin martyr mascot
mason mast mastiff matchbox material matinee matrix matron mattress maw maxim mayor maze mead meadow
meal meaning measurement meat mechanic mechanism medal medic medicine medium medley meeting melody
melon member meme memento memo memoir memory mender mentor menu merchant mercy merger mermaid mesa
messenger metal meteor method metro midday middle midge midnight midwife/midwives mien migrant mike
mil mile milestone miller million mimic miner mineral minion minister mink minnow minor minority
minstrel minuet minus minute minx miracle mirage miser misery misfit mishap missile mission mister
mistress mite mitt mitten mixer mixture moa moat mobile mocha mod mode modem module mogul molar mole
molecule moll mom moment mommy monarch/monarchs monday money monk monkey monocle monsoon monster
month monument mood moonbeam moral morn morning moron morrow morsel mortal mortar mosaic mosque
mosquito/mosquitoes moss mote motel moth mother motif motive motto/mottoes mountain mourner
mouse/mice mouser mousetrap mousse mouthful movement mover movie mower muffin muffler mule mullet
multitude mum mummy muon mural museum mushroom musical musician musket mussel mustache mustang
mutant mutiny mutt myriad myrtle mystery mystic myth
nacho nanny nape napkin nark narrative narrator nation native nature nave navel navy nebula
necessity necklace necktie nectar neighbor nephew nerd nerve network neuron newborn newcomer
newspaper newt nib niche nickel nickname niece night nightcap nightgown nightingale nightmare nine
ninety ninja ninny ninth nit nitwit noble nock node nog noggin noise nomad noodle nook noon noose
norm nostril notebook notion nougat noun nova novel novelist novelty novice nozzle nuance nub nude
nugget nuisance numeral nun nursery nut nutmeg nutshell nylon nymph
oaf oak oar oasis/oases oat oath objection objective obligation oboe observation observer obstacle
occasion occupation ocean ocelot octagon octave octet octopus oddity ode odor offense office officer
official ogre ohm ointment olive omelet omen one onion onlooker onset opal opener opening opera
operand operation operator opinion opponent opportunity opposite optic option oracle orange oration
orator orb orc orca orchard orchestra orchid ordeal ore organ organism organization origin original
oriole ornament orphan osier osprey ostrich other otter ounce outburst outcast outcome outcry outfit
outing outlaw outlet outlook outpost output outrage outset outside oval ovation oven overcoat
overture overview owl owlet owner ox/oxen oyster
pacer packer packet pact paddock paddy padlock pagan pageant pager pagoda pail painter painting pal
palace palate palette pall pallet pamphlet pancake panda pane pang panic pansy panther pantry papa
papaya paperweight parable parachute paradise paradox paragraph parameter parasol parcel parent
parish parka parley parlor parody parole parsnip parson participant particle partnership partridge
passage passenger passer passion passport password past pasta pastel pastime pastor pastry pasture
pasty pate path pathway patient patio patriot patron patty paunch pauper pavement pavilion pawl
payer payload payment pea peach peacock peahen peanut pear pearl peasant pebble pecan peddler
pedestal peeler peen pelican pellet penalty pendant pendulum penguin pennant penny peon peony
percent percentage perception performance peril period perm person personality perspective peso pest
pestle petal petition petrel petticoat pew phantom pharaoh pheasant phenomenon/phenomena phial
philosopher phoenix photo photographer physician pianist piano piazza pic pica piccolo picker
pickpocket picnic pie pier pig pigeon piggy piglet pigment pigpen pigsty pigtail pike pilgrim pill
pillar pillow pillowcase pimple pincer pineapple pinion pink pinky pint pinto pioneer pip pipeline
piper pippin pistol piston pita pitcher pitfall pixel pixie pizza placard plaid plain planet planner
planter plaque plastic plateau platform platoon platter player playground playmate plaza plea
pleasure pleb plinth plover ploy plum plumber plural plus poacher pod podium poem poet pointer poker
policeman/policemen policy politician polka polyp pompom poncho pond pony pooch poodle pope poplar
popper poppy population porch porcupine porker porpoise portal portent porter porthole portrait
poser posse possibility possum postcard poster postman/postmen postmark posture posy potato/potatoes
potion pouch poultice prairie pram prat prawn prayer preacher preface prefect preference prefix
prelude premise premium preparation presence presentation president pretzel preview priest prig
primate primer primrose prince princess principal principle printer prior priority priory prism
prison prisoner private privilege pro problem procedure procession prodigy producer product
production profession professor profile programmer prom
promotion prong pronoun propeller property prophecy
prophet proportion proposal prospect protein proton proverb province prow prowler proxy prude psalm
psyche pub publisher puck pudding puddle puffin pug pullet pulley pulpit puma pumpkin pundit
punishment punk pup pupa/pupae pupil puppet puppy puree purple purpose purser pursuit pusher putter
pylon pyramid pyre python
quad quality qualm quantity quark quarry quart quartet quay queen quiche quill quince quirk quota
rabbi rabbit rabble raccoon racer racket rad radar radiator radish raffle rafter raider railing
railroad railway rainbow raincoat raindrop raisin rajah rambler rampart rancher rand ranger rapid
rapier rapper raptor rapture rascal rash rasher raspberry rating ratio raven ravine ray razor
reaction reader reading reality realm reaper receipt receiver reception recess recipe recital
recluse recorder rectangle rector red reduction reed ref referee reference reflection reflex refuge
refugee refusal regent regime regiment region regular relation relationship relative relic relief
religion remainder reminder remnant removal rental renter rep repast replica reporter reptile
republic reputation requirement reservation resident residue resin resolution resource response
responsibility restaurant retina reunion revenge revenue reverie revision revival revolution
revolver revue rhea rhino rhythm ribbon rider ridge rift rigger rigor rill rind ringer ringlet rink
rioter riser rite ritual river riverbank roach road roadside roan roaster robber robbery robin robot
rocker rod rodent rodeo roe rogue role roller romance roofer rook rookie rooster rosary rose rosebud
roster rota rotation rotor rouge router routine rover rowan rowboat rower royal rubber rube ruble
ruby rudder ruff ruffian rug ruler rum rumba rump rune rung runner runt runway rupee ruse rusk rye
saber sable sac sachet safari safe saga sage sailboat sailor saint sake salad salary sale
salesman/salesmen salon saloon salsa salvo samba sampler sandal sandbox sandwich sapling sapphire
sardine sari sash satchel satellite satin satire saturday satyr sauce saucepan saucer sauna sausage
savage saver saving savior sax saying scab scaffold scallop scamp scandal scanner scarab scarecrow
scarf/scarves scenario scene scepter scholar schooner science scientist scion scone scooter scorer
scorpion scoundrel scow scraper screwdriver scribe scrim script scruff scruple sculptor sculpture
scythe sea seabird seagull seaman/seamen seamstress seance seaport seashell seashore seaside seaweed
secret secretary sect section sector sedan sedge seedling seeker seer seesaw segment selection
self/selves seller semester senate senator sender senior sensation sensor sentinel sentry sepal
sequel sequence sequin serenade serf sergeant serial sermon serpent serum servant server serving
session settee setter setting settler seven seventh seventy sewer sex sextant shack shackle shad
shaft shah shaker shallot shaman shampoo shamrock shank shanty shard shark shaver shawl
sheaf/sheaves sheath sheet sheik shelf/shelves shepherd sherbet sheriff sherry shilling shim shiner
shingle shipment shipwreck shire shirt shiv shoal shoelace shooter shopkeeper shopper shortage
shortcut shot shrew shrimp shrine shrub sibling sickle sickness sideboard sidewalk siege sierra
siesta signature signer signet signpost silk sill silo silver simile sine sinew singer sinker sinner
sinus siphon sir siren sister sitar sitcom sitter situation six sixth sixty skater skein skeleton
skeptic skier skiff skill skillet skipper skit skittle skua skull skunk sky skylark skylight skyline
skyscraper slab slacker slander slat slayer sledge sleeper sleeve sleigh sleuth slicer slider
slipper sliver slob sloe slogan sloop sloth slough sluice smith smithy smock smoker smuggler snail
snapper snapshot sneaker sniper snippet snob snood snorer snorkel snout snowball snowdrop snowflake
snowman/snowmen snowstorm society socket sod soda sofa soiree sol solid solo solution solver son
sonata song songbird sonnet soprano sorbet sorcerer sore sorter sortie sot soul soup souvenir sower
soy spa spacer spaceship spade spangle spaniel spanner sparkler sparrow spasm spat spate spatula
speaker spec special specimen speck spectacle spectator specter speech speller spender sphere sphinx
spider spigot spindle spine spinet spinner spire spirit spleen spoiler spoonful spore spouse sprat
spree sprig sprite sprocket spud squad squall squid squire squirrel stadium stag stair staircase
stairway stallion stamen stampede stance standard stanza stapler starling starter stat statement
statue stature status statute steak steamboat steamer steed steeple stein stench stencil steppe
stereo stern steward sticker stigma stile stilt stinger stinker stirrup stoat stocking stoic stoker
stole stomach/stomachs stooge stool stopper stopwatch stork story storyteller stove strait stranger
strategy straw strawberry streamer street strength stretcher striker student studio stupor sty
stylus sub submarine substance suburb subway success sucker suffix suggestion suitcase suite suitor
sultan summary summer summit sunbeam sundae sunday sundial sunflower sunrise sunset supper supporter
surfer surgeon surname surplus survivor suspicion swag swain swami swan swatch swath sweater sweeper
sweet sweetheart sweetie swift swimmer sword sycamore syllable sylph symbol sympathy symphony
symptom synod syringe syrup system
tabby tablecloth tablespoon tablet taboo taco tactic tad tadpole taffy taker tale talent talker
talon tamale tambourine tamer tandem tang tangent tangerine tango tankard tanker tanner tantrum
tapestry tapir tare tariff tarn tarot tarp tart tartan tassel taster tavern taxpayer tea teacher
teacup teal teammate teapot teardrop tearoom teaser teaspoon teat teatime technique teddy teen
teenager telegram telescope television teller temp temperature tempest template temple tempo ten
tenant tendency tendon tendril tenet tenor tension tent tentacle tenth tenure tepee terminal termite
tern terrace terrain terrier territory terror tester texture thane theater theft theme theorem
theory thermometer thermos thicket thief/thieves thigh thimble thing thinker third thirty thistle
thong thorn thought thousand threat three threshold thrift thriller throat throne thrush thug
thunderstorm thursday tiara tic tidbit tier tiff tiger tightrope tigress tiller timber timepiece
timer timetable tine tipper tirade tissue titan tithe toad toadstool toady toaster toddler toddy
toenail toff toffee toga toilet token tollgate tom tomato/tomatoes tomb tomboy tomcat tome tomorrow
ton tong tongue tonic tonsil toolbox tooth/teeth toothache toothbrush topaz topic topper topping tor
tornado/tornadoes torpedo/torpedoes torque torrent torso tort tortoise tot totem toucan toupee
tourist tournament towel town toxin tracer tracker tract tractor trader tradition tragedy trailer
trainee trainer trait traitor tram trance transition translation trapdoor trapeze trapper trauma
traveler trawler tray treasury treaty tree treetop trellis tremor tress trestle trey triad trial
triangle tribe tribute trice tricycle trident trimmer trinket trio triplet tripod trivet trolley
trombone trooper trope trophy tropic trough troupe trove trowel truant truce truck trucker truffle
trunk trustee truth tryst tsar tub tuba tube tuber tuesday tuft tugboat tulip tumbler tummy tumor
tumult tun tuna tuner tunic turban turbine tureen turkey turner turnip turret turtle tush tusk tutu
tuxedo tweed twelve twenty twerp twig twin twister twit two tycoon tyke typhoon typist typo tyrant
tyro
udder ukulele ulcer umbrella uncle underdog undertaker unicorn uniform union unit universe
university upbringing upland uproar upstart urchin urn usage user utensil utility utopia
vacancy vacation vacationer vaccine vacuum vagabond vagrant vale valentine valet valise valley valve
vamp vampire van vandal vane vanity vapor variant variation variety vase vassal vat vector vegan
vegetable vehicle vein velvet vendor veneer venom venue veranda verb verdict verse version vessel
vestry veteran viaduct vial vibe vibration vicar vice victim victor victory video viewer vigil villa
village villager villain vine vinegar vineyard vintage vinyl viol viola violation violet violin
violinist viper virgin virtue virus visa visage vise vision visitor visor vista vitamin vixen vocal
vogue volcano/volcanoes vole volt volume vortex voter voucher vowel voyager vulture
wader wadi wafer wagon waif wain waist waistcoat waiter waitress waiver wale walker wallet walnut
walrus wand wanderer warbler warden warder wardrobe ware warehouse warlock warning warren warrior
warship wart washer wasp watcher watchman/watchmen waterfall watermelon waterway watt wattle way
wayside weakness weal weapon wearer weasel weathervane weaver website wedding wednesday week weekday
weekend weevil weft weir welder welt wen west whaler wharf/wharves wheelbarrow wheelchair whelk
whelp whiff whim whinny whirlpool whirlwind whisker whiskey whit white whiz/whizzes whole whopper
whorl wick wicket widget widower width wife/wives wig wight wigwam wildcat wilderness wile willow
wimp winder windfall windmill window winery winger winner wiper wishbone wisp wit witch wizard woe
wok wold wolf/wolves woman/women womb wombat
wood woodcutter woodland woodpecker wool workbench worker
workman/workmen workshop world wraith wrapper wreath wren wrestler wretch wrist wristwatch writ
writer writing
xylophone
yacht yam yard yarn yawl yea year yeast yen yeoman/yeomen yesterday yeti yew yogi yogurt yokel yolk
youngster youth yucca yurt
zeal zealot zebra zed zenith zephyr zeppelin zinnia zipper zit zither zodiac zombie zoo
