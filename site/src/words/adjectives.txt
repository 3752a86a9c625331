able airy ample angry
bad/worse/worst baggy bald balmy bare base big bitter/bitterest black bland blank bleak blind blond
bloody blue blunt bold bony bossy bouncy brainy brash brave breezy brief bright briny brisk broad
brown bulky bumpy burly bushy busy
calm catchy chatty cheap cheeky cheery chewy chilly choppy chubby chunky classy clean clear clever
close cloudy clumsy coarse cold comfy cool corny costly coy cozy crafty cranky crazy creaky creamy
creepy crisp cross crude cruel crunchy crusty curly curt cute
daft dainty damp dandy dank dark deadly deaf dear deep deft dense dewy dim dingy dire dirty dizzy
dopey/dopier dowdy drab dreamy dreary drowsy dry/drier/driest dull dumb dusky dusty
early earthy easy edgy eerie empty
faint fair false fancy fast fat feeble few fierce fiery filthy fine firm fishy fit fizzy flaky
flashy flat flimsy fluffy foamy foggy fond foul foxy frail frank free fresh friendly frisky frosty
frothy fruity full funky funny furry fussy fuzzy
gaudy gaunt gay gentle giddy glad glib gloomy glossy glum goofy gory grand grassy grave gray greasy
great greedy green grim grimy gritty gross grouchy grubby gruff grumpy guilty gusty
hairy handsome handy happy hard hardy harsh hasty hazy heady healthy hearty heavy hefty high hilly
hip hoarse holy homely hot huge humble hungry husky
icky icy idle inky itchy
jerky jolly juicy jumpy
keen kind
lame lanky large late lax lazy leafy leaky lean light likely limp lithe little lively lofty lonely
long loose loud lousy lovely low lowly lucky lumpy lush
mad manly mean meaty meek mellow merry messy mighty mild milky minty misty moist moldy moody mossy
muddy muggy murky mushy musty
narrow nasty naughty near neat needy nerdy new nice nifty nimble nippy noble noisy nosy nutty
odd oily old
pale perky pesky petty picky pink pithy plain plucky plump plush polite poor posh pretty prickly
prim proud pudgy puffy puny pure pushy
quaint queasy queer quick quiet quirky
racy rainy rank rare rash ratty raw ready red remote rich ripe risky rocky roomy rosy rough round
rowdy ruddy rude runny rusty
sad safe salty sandy sane sappy sassy saucy scaly scant scarce scary scruffy seedy severe sexy
shabby shady shaggy shaky shallow sharp sheer shifty shiny short showy shrewd shrill
shy/shyer/shyest sick silky silly simple sincere skinny slack sleek sleepy slick slight slim slimy
sloppy slow slushy sly/slyer/slyest small smart smelly smoky smooth smug snappy sneaky snowy snug
soapy soft soggy soon sooty sore sorry sound sour spare sparse speedy spicy spiky spongy spooky
sporty spotty spry/spryer squeaky stale stark starry stately steady steamy steep stern sticky stiff
still stingy stinky stocky stony stormy stout strange strict strong stubby stuffy sturdy subtle
sulky sultry sunny sure surly sweaty sweet swift
tacky tall tame tan tangy tardy tart tasty taut tawny teary teeny tender tense terse testy thick
thin thirsty thorny thrifty tidy tight tinny tiny tipsy touchy tough trendy tricky trim trite true
trusty
ugly unhappy unlucky
vague vain vast vile
wacky warm wary wavy waxy weak wealthy weary weedy weepy weighty weird wet white wide wild wily
windy wintry wiry wise wispy witty wobbly woody woolly woozy wordy wormy worthy wry/wryer
young yummy
zany zesty zippy
