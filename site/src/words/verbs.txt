abandon abet+ abhor+ abide abolish abort absorb abuse accent accept access accommodate accompany
accomplish accord account accumulate accuse ace ache achieve acknowledge acquire acquit+ act
activate adapt add address adhere adjust admire admit+ adopt adore adorn advance advertise advise
affect affirm affix afford age agitate agree aid ail aim air alarm alert alight align allege
allocate allot+ allow allude allure ally alter alternate amass amaze amble ambush amend amount amuse
analyze anchor anger angle announce annoy annul+ answer anticipate apologize appeal appear appease
append applaud apply appoint appreciate approach approve arc arch argue arise/arose/arisen arm
arouse arrange array arrest arrive ascend ascribe ask aspire assemble assert assess assign assist
associate assume assure astonish astound atone attach attack attain attempt attend attest attract
audit author avail avenge average avert avoid avow await awake/awoke/awoken awaken award awe axe
babble back badge badger baffle bag bail bait bake balance bale balk balloon ban band bandage bang
banish bank banter bar barb bare bargain barge bark barter base bash bask baste bat batch bathe
batter battle bawl bay beach bead beam bear/bore/borne beard beat/beaten beckon become/became bed
beep befriend beg begin+/began/begun behave behold/beheld belch believe bell bellow belong belt
bench bend/bent benefit berth bestow bet/bet betray better bewilder bias bicker bid/bade/bidden bide
bike bilk bill billow bin bind/bound binge bite/bit/bitten blab blame blanch blank blanket blare
blast blaze bleach bleat bleed/bled bleep blend bless blight blind blink blister bloat block bloom
blossom blot blow/blew/blown bluff blunder blunt blur blurt blush board boast boat bob bode bog boil
bolt bomb bond bone bonk boo book boom boost boot bop border bore borrow boss botch bother bottle
bounce bound bow bowl box brace brag braid braise brake branch brand brandish brave brawl bray
breach bread break/broke/broken breathe breed/bred breeze brew bribe brick bridge bridle brief
brighten brim brine bring/brought bristle broach broadcast/broadcast broaden broil bronze brood
brook brown browse bruise brush bubble buck buckle bud budge budget buff buffer bug build/built
bulge bulk bully bump bunch bundle bung bungle bunk bunt buoy burden burn/burned/burnt burp burr
burrow burst/burst bury bust bustle butt butter button buy/bought buzz bypass
cable cache cackle cage cajole cake calculate call calm camp can cancel cane canoodle cap caper
captain capture card care caress carol carp carpet carry cart carve case cash cast/cast catch/caught
cater caulk cause caution cave caw cease cede celebrate cement center chafe chain chair chalk
challenge champ chance change channel chant chap char charge charm chart chase chasten chat chatter
cheat check cheep cheer cherish chew chide chill chime chip chirp chisel choke chomp
choose/chose/chosen chop chortle chow chuck chuckle chug churn cinch circle cite clack claim clam
clamber clamp clang clank clap clarify clash clasp class clatter claw clean cleanse clear cleave
clench clerk click climb clinch cling/clung clink clip cloak clobber clock clog clomp clone close
clot clothe cloud clout clown cloy club cluck clue clump clunk cluster clutch clutter coach coast
coat coax cobble cock coddle code coerce coil coin collapse collar collect collide color comb combat
combine come/came comfort command commence comment commit+ communicate commute compare compel+
compete compile complain complete comply compose compost compress compute conceal concede conceive
concentrate concern conclude concoct concur+ condemn conduct confer+ confess confide confine confirm
conflict conform confront confuse congratulate conjure conk connect conquer consent conserve
consider consist console conspire construct consult consume contact contain contend contest continue
contract contradict contrast contribute control+ converge converse convert convey convict convince
coo cook cool coop cooperate coordinate cop cope copy cord core cork corner correct correspond
corrupt cost/cost couch cough count counter couple course court cover covet cow cower crack crackle
cradle craft cram cramp crane crank crash crate crave crawl craze creak cream crease create credit
creep/crept crest crew crib crimp cringe crinkle criticize croak crochet crook croon crop cross
crouch crow crowd crown cruise crumble crumple crunch crush crust cry cube cuddle cue cuff cull cup
curb curdle cure curl curry curse curtain curve cushion cuss cut/cut cycle
dab dabble dally dam damage damn dampen dance dangle dapple dare darken darn dart dash date daub
daunt dawdle dawn daze dazzle deafen deal/dealt debar+ debate debit debut decay deceive decide deck
declare decline decode decorate decoy decrease decree dedicate deduce deduct deem deepen deface
defame defeat defend defer+ defile define deflate defrost defuse defy deign delay delegate delete
delight deliver delude delve demand demolish demonstrate demote demur+ denote dent deny depart
depend depict deplete deplore deploy deport depose deposit depress deprive derail deride derive
descend describe desert deserve design desire despair despise destroy detach detail detain detect
deter+ determine detest detour detract develop deviate devise devote devour dial dice dictate die
diet differ diffuse dig/dug digest dilate dilute dim diminish dine ding dint dip direct disable
disagree disappear disappoint disarm discard discern disconnect discount discover discuss disguise
disgust dish dishonor dislike dismay dismiss disobey disown dispatch dispel+ dispense disperse
display dispose dispute disrupt dissect dissent dissolve distance distill distinguish distort
distract distress distribute distrust disturb ditch dither dive divert divide divine divorce dock
doctor dodge doff dog dole dominate don donate doodle doom dose dot dote double doubt douse down
download doze draft drag drain drape draw/drew/drawn drawl dread dream/dreamed/dreamt dredge drench
dress dribble drift drill drink/drank/drunk drip drive/drove/driven drizzle drone drool droop drop
drown drowse drug drum dry dub duck duel dull dump dunk dupe dust dwell/dwelt dwindle dye/dyed
earn ease eat/ate/eaten ebb eclipse edge edit educate effect egg eject eke elapse elate elbow elect
elevate eliminate elope elude email embark embarrass embed+ embrace emerge emit+ emote emphasize
employ empty enable enact enchant enclose encode encounter encourage end endanger endear endeavor
endorse endow endure enfold enforce engage engineer engrave engulf enjoy enlarge enlighten enlist
enliven enrage enrich enroll ensue ensure entail entangle enter entertain enthrall entice entreat
entrust entwine envelop envy equal equate equip+ erase erect erode err erupt escape escort espy
establish esteem estimate etch evade evaluate even evict evoke evolve exaggerate exalt examine
exceed excel+ exchange excite exclaim exclude excuse execute exercise exert exhale exhaust exhibit
exile exist exit expand expect expel+ experience experiment expire explain explode exploit explore
export expose express extend extol+ extract exude exult eye
face factor fade fail faint fake fall/fell/fallen falter fan fancy fare farm fascinate fashion fast
fasten father fathom fatten fault favor fawn fax faze fear feast feather feature feed/fed feel/felt
feign fell fence fend ferret ferry fester fetch feud fib fiddle fidget field fight/fought figure
file fill fillet film filter finance find/found fine finger finish fire firm fish fit fix fizz
fizzle flabbergast flag flail flake flame flank flap flare flash flatten flatter flaunt flavor flaw
flay fleck flee/fled fleece flex flick flicker flinch fling/flung flip flirt flit float flock flog
flood floor flop floss flounce flour flourish flout flow flower flub fluff flunk flush fluster
flutter fly/flew/flown foam focus fog foil foist fold follow fondle fool foot forage
forbid+/forbade/forbidden force ford forecast/forecast foresee/foresaw/foreseen foretell/foretold
forfeit forge forget+/forgot/forgotten forgive/forgave/forgiven fork form foster foul found fox
frame fray free freeze/froze/frozen fret frighten frill fringe frisk front frost froth frown fry
fudge fuel fulfill fumble fume fumigate function fund funnel furl furnish furrow fuse fuss
gab gad gag gain gall gallop gamble game gang gape garb garble garden gargle garner garnish gas gash
gasp gate gather gauge gawk gawp gaze gear gel generate gesture get/got/gotten gift giggle gild gird
give/gave/given glance glare glaze gleam glean glide glimmer glimpse glint glisten glitter gloat
glory gloss glove glow glower glue gnarl gnash gnaw goad gobble golf goof gore gorge gossip gouge
govern grab grace grade graduate graft grant graph grapple grasp grass grate gratify graze grease
greet grieve grill grin grind/ground grip gripe grit groan groom groove grope ground group grouse
grovel grow/grew/grown growl grub grudge grumble grunt guarantee guard guess guide gull gulp gum gun
gurgle gush gust gut guzzle gyrate
hack haggle hail hallow halt halve ham hammer hamper hand handle hang/hanged/hung hanker happen
harass harbor harden hark harm harness harp harry harvest hash hassle hasten hatch hate haul haunt
hawk hazard haze head heal heap hear/heard heat heave heckle hedge heed heel heft help hem herald
herd hesitate hew/hewed/hewn hex hiccup hide/hid/hidden hike hinder hinge hint hire hiss hit/hit
hitch hoard hoax hobble hobnob+ hoe hog hoist hold/held hole holler hollow home hone honk honor hood
hoodwink hoof hook hoop hoot hop hope horn horrify horse hose host hound house hover howl huddle
huff hug hulk hull hum humble humor hump hunch hunger hunker hunt hurdle hurl hurry hurt/hurt hurtle
hush husk hustle hype
ice identify idle ignite ignore illuminate illustrate imagine imbue imitate immerse impact impair
impart impede impel+ implement implore imply import impose impress imprison improve inch incite
incline include increase incur+ indent index indicate induce indulge infect infer+ infest inflame
inflate inflict influence inform infuse inhabit inhale inherit inject injure ink inquire inscribe
insert insist inspect inspire install instruct insult insure intend inter+ intercept interest
interfere interpret interrupt intone introduce intrude invade invent invert invest investigate
invite invoke involve irk iron irritate isolate issue itch
jab jabber jack jail jam jangle jape jar jaw jazz jeer jell jerk jest jet jib jibe jig jiggle jilt
jingle jinx jive jog join joint joke jolt jostle jot journey joust judge juggle juice jumble jump
junk justify jut
keel keep/kept key kick kid kidnap+ kill kindle kink kiss kite knead knee kneel/knelt knife knight
knit knock knot know/knew/known
label labor lace lack ladle lag lament lance land lap lapse lard lash last latch lather laud laugh
launch launder lay/laid layer laze leach lead/led leaf leak lean leap/leaped/leapt
learn/learned/learnt lease leash leave/left lecture leer lend/lent lessen let/let letter level lever
levy license lick lie/lied/lain lift light/lighted/lit lighten like liken lilt limit limp line
linger link lisp list listen litter live liven load loaf loan loathe lob lobby locate lock lodge
loft log loiter loll long look loom loop loosen loot lop lope lord lose/lost lounge love lower lug
lull lumber lump lunch lunge lurch lure lurk lust
machine madden magnify mail maim maintain make/made man manage mangle map mar march marinate mark
market maroon marry marvel mash mask mass massage master mat match mate matter mature maul
mean/meant meander measure meddle meditate meet/met meld mellow melt memorize menace mend mention
meow merge merit mesh mesmerize mess message mete meter mew migrate milk mill mime mince mind mine
mingle mint mire mirror misbehave misplace miss misspell mist mistake/mistook/mistaken mistrust
misuse mix moan mob mock model modify moisten mold molt monitor moo mooch moon moor mop mope morph
mother motion motivate motor mound mount mourn mouth move mow/mowed/mown muck muddle muff muffle mug
mulch mull multiply mumble munch murder murmur muscle muse mush muster mutate mute mutter muzzle
nab nag nail name nap narrate narrow navigate near neck need needle negate neglect negotiate neigh
nest nestle net nettle nibble nick nip nod nominate nose nosh notch note notice notify nourish nudge
nuke numb number nurse nurture nuzzle
oar obey object oblige obscure observe obsess obstruct obtain occupy occur+ offend offer ogle oil
oink omit+ ooze open operate opine oppose oppress opt orate orbit ordain order organize orient oust
out outlast outlaw outline outwit+ overcome/overcame overflow overhear/overheard overlap+ overload
overlook overpower overtake/overtook/overtaken owe own
pace pack package pad paddle page pain paint pair pal pale palm pamper pan panel pant paper parade
parch pardon pare park parody parrot parry parse part participate partner party pass paste pat patch
patent patrol+ patter pattern pause pave paw pawn pay/paid peak peal peck pedal peddle pee peek peel
peep peer peeve peg pelt pen pencil pension people pep pepper perceive perch perfect perform perfume
perish perk permit+ perplex persevere persist persuade peruse pester pet peter phase phone
photograph phrase pick picket pickle picture piece pierce pile pilfer pillage pilot pin pinch pine
ping pipe pique pirate pit pitch pity pivot placate place plague plait plan plane plank plant
plaster plate play plead please pleat pledge plod plop plot plow pluck plug plumb plume plummet
plump plunder plunge plunk ply poach pocket point poise poison poke pole police polish poll pollute
ponder pool poop pop pore port portion portray pose posit position possess post postpone pot potter
pounce pound pour pout powder power practice praise prance prank prattle pray preach precede predict
preen prefer+ prep prepare present preserve preside press pressure presume pretend prevail prevent
prey price prick prickle pride prime print prize probe proceed process prod produce profess profit
program+ progress project prolong promise promote prompt pronounce proof prop propel+ propose
prosper protect protest prove/proved/proven provide provoke prowl prune pry publish pucker puff puke
pull pulp pulse pump pun punch punish punt purchase purge purify purl purr purse pursue push put/put
putt puzzle
quack quaff quail quake qualify quarrel quarter quash queen quell quench query quest question queue
quibble quicken quiet quilt quip+ quit+/quit quiver quote
race rack radiate radio raft rag rage raid rail rain raise rake rally ram ramble ramp ranch range
rank ransack ransom rant rap rasp rat rate ration rattle ravage rave ravel ravish raze reach react
read/read realize ream reap reappear rear rearrange reason reassure rebel+ rebuild/rebuilt rebuke
recall recap+ recede receive recite reckon recline recognize recoil recollect recommend reconcile
reconsider record recount recover recreate recruit recur+ recycle redden redeem reduce reef reek
reel reelect reenter refer+ refill refine refit+ reflect reform refrain refresh refuel refund refuse
refute regain regale regard register regret+ regroup rehash rehearse reheat reign rein reject
rejoice rejoin relapse relate relax relay release relent relieve relight/relit relish relive reload
rely remain remake/remade remap+ remark remedy remember remind remit+ remove rename rend render
renew rent reopen repaint repair repay/repaid repeal repeat repel+ repent replace replant replay
reply report repose represent reprint reprove request require reread/reread rerun+/reran rescue
reseal research resell/resold resemble resend/resent resent reserve reset+/reset reshape reside
resign resist resolve resort respect respond rest restart restate restock restore restrain restrict
result resume retail retain retake/retook/retaken retell/retold retie retire retort retouch retrace
retreat retrieve retry return retype reunite reuse rev revamp reveal revel revere reverse revert
review revile revise revisit revive revoke revolt revolve reward rewind/rewound rewire rewrap+
rewrite/rewrote/rewritten rhyme rib rid/rid riddle ride/rode/ridden rifle rig right rile rim
ring/ringed/rang/rung rinse riot rip ripen ripple rise/rose/risen risk rival rivet roam roar roast
rob robe rock rocket roil roll romp roof rook room roost root rope rot rotate round rouse rout route
rove row rub rue ruffle ruin rule rumble rumor rumple run/ran rush rust rustle rut
sack sacrifice sadden saddle sag sail sally salt salute salve sample sand sap sass sate satisfy
saturate saunter savage save savor saw/sawed/sawn say/said scab scald scale scalp scam scamp scamper
scan scar scare scatter scavenge scent schedule scheme school scoff scold scoop scoot scope scorch
score scorn scour scout scowl scram scramble scrap scrape scratch scrawl scream screech screen screw
scribble scroll scrounge scrub scrunch scud scuff scuffle scull sculpt scurry scuttle seal seam sear
search season seat second secure seduce see/saw/seen seed seek/sought seem seep seethe seize select
sell/sold send/sent sense sentence separate serve service set/set settle sever sew/sewed/sewn
shackle shade shadow shake/shook/shaken sham shame shank shape share sharpen shatter
shave/shaved/shaven shear/sheared/shorn sheathe shed/shed shell shelter shelve shield shift shim
shimmer shin shine/shined/shone ship shirk shiver shock shoe/shod shoo shoot/shot shop shore shorten
shoulder shout shove shovel show/showed/shown shower shred shriek shrink/shrank/shrunk shrivel
shroud shrug shuck shudder shuffle shun shunt shush shut/shut shutter shuttle shy sicken side sidle
sieve sift sigh sight sign signal silence silt silver simmer simplify simulate sin sing/sang/sung
single sink/sank/sunk sip sire sit/sat site size sizzle skate skedaddle sketch skew skewer ski skid
skill skim skimp skin skip skirt skulk slack slake slam slant slap slash slat slate slather slave
slay/slew/slain sled sleep/slept sleet sleuth slice slick slide/slid slight slim slime sling/slung
slink/slunk slip slit/slit slither slog slop slope slosh slot slouch slow slug slum slumber slump
slur slurp smack smart smash smear smell smelt smile smirk smite/smote/smitten smock smoke smolder
smooth smother smudge smuggle snack snag snake snap snare snarl snatch sneak sneer sneeze snicker
sniff sniffle snip snipe snivel snoop snooze snore snort snow snub snuff snuffle snuggle soak soap
soar sob sober sock soften soil solder soldier sole solve soothe sop sorrow sort sound sour source
sow/sowed/sown space span spank spar spare spark sparkle spatter spawn spay speak/spoke/spoken spear
specialize specify speckle speed/sped spell/spelled/spelt spend/spent spew spice spike
spill/spilled/spilt spin/spun spiral spit/spat spite splash splat splay splice splint splinter
split/split spoil spoke sponge sponsor spoof spook spool spoon sport spot spout sprain sprawl spray
spread/spread spring/sprang/sprung sprinkle sprint sprout spruce spur spurn spurt sputter spy
squabble squander square squash squat+ squawk squeak squeal squeeze squint squirm squirt squish stab
stable stack staff stage stagger stain stake stalk stall stammer stamp stampede stand/stood staple
star starch stare start startle starve stash state station stave stay steady steal/stole/stolen
steam steel steep steer stem step stew stick/stuck stiffen stifle still stimulate sting/stung
stink/stank/stunk stint stipple stir stitch stock stoke stomp stone stoop stop store storm stow
straddle straighten strain strand strangle strap stray streak stream strengthen stress stretch
strew/strewed/strewn stride/strode strike/struck string/strung strip stripe strive/strove/striven
stroke stroll structure struggle strum strut stub stud study stuff stumble stump stun stunt stutter
style stymie subdue subject submit+ subside subsist substitute subtract succeed suck sue suffer
suffice sugar suggest suit sulk sully sum summarize summon sun sunbathe sup supply support suppose
suppress surf surface surge surmise surpass surprise surrender surround survey survive suspect
suspend sustain swab swaddle swagger swallow swamp swap swarm swash swat swathe sway
swear/swore/sworn sweat sweep/swept sweeten swell/swelled/swollen swelter swerve swig swill
swim/swam/swum swindle swing/swung swipe swirl swish switch swivel swoon swoop sympathize
tab table tack tackle tag tail tailor taint take/took/taken talk tally tame tamp tamper tan tangle
tank tantalize tap tape taper tar target tarnish tarry task taste tatter tattle tattoo taunt tax
taxi teach/taught team tear/tore/torn tease tee teem teeter teethe telegraph telephone tell/told
temper tempt tend tender tense tent term terminate terrify test testify tether text thank thatch
thaw thicken thin think/thought thirst thrash thread threaten thresh thrill thrive throb throng
throttle throw/threw/thrown thrum thrust/thrust thud thumb thump thunder thwack thwart tick ticket
tickle tide tidy tie tighten tile till tilt time tin tinge tingle tinker tinkle tint tip tipple
tiptoe tire title titter toast toddle toe toggle toil tolerate toll tone tool toot top topple torch
torment torture toss total tote totter touch tour tousle tout tow tower toy trace track trade trail
train tramp trample transfer+ transform translate transmit+ transport trap trash travel traverse
trawl tread/trod treasure treat treble trek tremble trench trend trespass trick trickle trifle
trigger trill trim trip triple triumph troll troop trot trouble trounce trudge trump trumpet
truncate trundle truss trust try tuck tuft tug tumble tune tunnel turf turn tussle tutor twang tweak
tweet twiddle twine twinge twinkle twirl twist twitch twitter type
umpire unbar+ unblock unbolt unbutton uncork uncover underlie/underlay/underlain
understand/understood undertake/undertook/undertaken undress unearth unfold unfurl unhook unify
unite unlace unlatch unleash unload unlock unmask unnerve unpack unpin+ unplug+ unravel unroll
unseal unseat unsettle untangle untie unveil unwind/unwound unwrap+ unzip+ up update upend upgrade
uphold/upheld upload uproot upset+/upset urge use usher usurp utter
vacate validate value vamp vanish varnish vary vault vaunt veer veil vend venerate vent venture
verge verify vest vet vex vibrate vie view violate visit voice void volley volunteer vomit vote
vouch vow voyage
wad waddle wade waffle waft wag wage wager waggle wail wait waive wake/waked/woke/woken waken walk
wall wallop wallow waltz wander wane want war warble ward warm warn warp warrant wash waste watch
water wave waver wax weaken wean wear/wore/worn weary weather weave/weaved/wove/woven web wed wedge
weed weep/wept weigh weight welcome weld well wend wet whack whale wheel wheeze whelp whet whiff
whimper whine whinny whip whir whirl whisk whisper whistle whiten whittle whoop widen widow wield
wiggle wile will wilt win/won wince winch wind/winded/wound wine wing wink winter wipe wire wish
withdraw/withdrew/withdrawn wither witness wobble wolf wonder woo woof word work worm worry worsen
worship+ wound wow wrangle wrap wreak wreck wrench wrest wrestle wriggle wring/wrung wrinkle
write/wrote/written writhe wrong
yak yammer yank yap yaw yawn yearn yell yellow yelp yen yield yip yodel yoke yowl
zag zap zero zest zig zigzag+ zing zip zone zoom
