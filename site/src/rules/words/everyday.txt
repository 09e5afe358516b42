able about above ace aced aces ache ached aches aching acid acids acing acorn acorns acre acres act
actor actors acts add adds adore adored adores adoring adult adults after afters again age aged
agent agents ages agile aging ago agree agreed agrees ahead aid aids aim aims air airs aisle aisles
ajar alarm alarmed alarming alarms ale alert alerted alerting alerts ales alien aliened aliening
aliens alike alive all ally allying almond almonds aloe aloes alone along aloud also altar altars
alter altered altering alters alto altos amber amble ambled ambles ambling amid among and angel
angels anger angered angering angers angle angled angles angling animal animals ankle ankles another
answer answered answers ant antler antlered antlers ants any apart ape aped apes apex apexes aping
apple apples apron aprons apt arc arch arched arches arching arcs are area areas arena arenas argue
argued argues arguing aria arias arid arise arises arising ark arks arm arms army aroma aromas arose
arrive arrived arrives arriving arrow arrows art artist artists arts ash ashes aside asides ask asks
ate atlas atlases atom atoms attic attics aunt aunts aura auras autumn autumns avid avoid avoided
avoiding avoids awake awakes awaking award awarded awarding awards aware away awe awed awes awing
axe axed axes axing axis axle axles baby babying back backed backing backs bacon bad badge badges
bag bags bail bailed bailing bails bait baited baiting baits bake baked baker bakers bakes baking
bald balded balding balds bale baled bales baling ball balled balling balls balm balms ban band
banded banding bands bang banged banging bangs bank banked banking banks banner banners bans bar
bard bards bare bared bares baring bark barked barking barks barley barn barns baron barons barrel
barrels bars base based bases basil basin basing basins bask basked basket baskets basking basks bat
bath bathed bathes bathing bats bay bayed baying bays beach beached beaches beaching beacon beacons
bead beaded beading beads beak beaked beaks beam beamed beaming beams bean beaned beaning beans bear
beard bearded bearding beards bearing bears beast beasts beat beating beats bed beds bee beef beefed
beefing beefs been beer beers bees beet beetle beetled beetles beetling beets before beg began begin
begins begs being beings bell belled belling bells below belt belted belting belts bench benched
benches benching bend bending bends bent bents berry berrying best bested besting bests bet bets
better bettered betters bib bibs bid bids big bike biked bikes biking bill billed billing bills bin
bind binding binds bins birch birched birches birching bird birded birding birds birth birthed
birthing births bit bite bites biting bits black blacked blacking blacks blade bladed blades blame
blamed blames blaming bland blast blasted blasting blasts blaze blazed blazes blazing bleat bleated
bleating bleats blend blended blending blends blew blind blinded blinding blinds blob blobs bloom
bloomed blooming blooms blot blots blow blowing blows blue blues bluing blur blurs boa boar board
boarded boarding boards boars boas boast boasted boasting boasts boat boated boating boats body bog
bogs boil boiled boiling boils bold bolt bolted bolting bolts bond bonded bonding bonds bone boned
bones boning bonus bonuses book booked booking books boom boomed booming booms boon boons boost
boosted boosting boosts boot booted booting boots border bordered borders bore bored bores boring
born boss bossed bosses bossing both bound bounded bounding bounds bout bouts bow bowed bowing bowl
bowled bowling bowls bows box boxed boxes boxing boy boys brace braced braces bracing braid braided
braiding braids brain brained braining brains brake braked brakes braking bran brand branded
branding brands brave braved braves braving bread breaded breading breads break breaking breaks
breed breeding breeds brew brewed brewing brews brick bricked bricking bricks bride brides bridge
bridged bridges bridging brief briefed briefing briefs brim brims brine bring bringing brings broad
broads brook brooked brooking brooks broom brooms broth broths brow brown browned browning browns
brows brush brushed brushes brushing bud buds bug bugs build building builds built bulb bulbs bulk
bulked bulking bulks bull bulled bulling bulls bump bumped bumping bumps bun buns burn burned
burning burns bury burying bus buses bush bushed bushes bushing busy busying but butter buttered
butters buy buying buys cab cabin cabins cable cabled cables cabling cabs cafe cafes cage caged
cages caging cake caked cakes caking calf call called calling calls calm calmed calming calms came
camel camels camp camped camping camps can canal canals candle candled candles candling cane caned
canes caning canoe canoed canoes cans canter cantered canters cap cape caped capes caps car card
carded carding cards care cared cares cargo caring carol carols carp carped carping carps carrot
carrots carry carrying cars cart carted carting carts carve carved carves carving case cased cases
cash cashed cashes cashing casing cask casks cast casting castle castled castles castling casts cat
cats cattle cause caused causes causing cave caved caves caving cease ceased ceases ceasing cedar
cedars cell cellar cellars celled cells cent center cents cereal cereals chain chained chaining
chains chair chaired chairing chairs chant chanted chanting chants charm charmed charming charms
chart charted charting charts chase chased chases chasing chat chats cheap cheat cheated cheating
cheats cheer cheered cheering cheers cheese cheesed cheeses cheesing chef chefs chest chested chests
chew chewed chewing chews chief chiefs child chime chimed chimes chiming chin chins chip chips choir
choirs chop chops chore chores chose cider ciders cinder cindered cinders city clad claim claimed
claiming claims clam clams clan clans clap claps claw clawed clawing claws clay clean cleaned
cleaning cleans clear cleared clearing clears climb climbed climbing climbs clip clips cloak cloaked
cloaking cloaks clod clods clog clogs close closed closes closing cloth clothed clothes clothing
cloud clouded clouding clouds clover clovers club clubs clue clued clues cluing coal coaled coaling
coals coast coasted coasting coasts coat coated coating coats cob cobs cod code coded codes coding
cog cogs coil coiled coiling coils coin coined coining coins cold colds colt colts comb combed
combing combs come comes comet comets coming cone cones coning cook cooked cooking cooks cool cooled
cooling cools coop cooped cooping coops cope coped copes coping copy copying coral corals cord
corded cording cords core cored cores coring cork corked corking corks corn corned corner cornered
corners corning corns cost costed costing costs cot cots could count counted counting counts course
coursed courses coursing court courted courting courts cove cover covered covering covers coves cow
cowed cowing cows coy crab crabs cradle cradled cradles cradling craft crafted crafting crafts crane
craned cranes craning crate crated crates crating cream creamed creaming creams create created
creates creating credit credited credits creek creeks crest crested cresting crests crew crewed
crewing crews crib cribs cried crisp crisped crisping crisps crop crops crow crowd crowded crowding
crowds crowed crowing crown crowned crowning crowns crows cruel crust crusted crusting crusts cry
crying cub cube cubed cubes cubing cubs cue cued cues cup cups curb curbed curbing curbs curd curds
cure cured cures curing curl curled curling curls cut cute cuts dab dabs dad dads daily dairy
dairying daisy dale dales dam dame dames damp damped damping damps dams dance danced dancer dancers
dances dancing danger dangers dare dared dares daring dark dart darted darting darts dash dashed
dashes dashing data date dated dates dating dawn dawned dawning dawns day days dead deaf deal dealer
dealers dealing deals dealt dear debt debts decent deck decked decking decks deed deeded deeding
deeds deep deeps deer deft delay delayed delaying delays delta deltas den dens dense dent dented
denting dents deny denying depot depots desert deserted deserts design designed designs desire
desired desires desiring desk desks detail detailed details dew dial dialed dialing dials diary dice
diced dices dicing did die died dies diet dieted dieting diets dig digs dill dills dim dime dimes
din dine dined diner diners dines dining dinner dinnered dinners dins dip dips dire direct directed
directs dirt dish dished dishes dishing ditch ditched ditches ditching dive dived dives diving dock
docked docking docks doe does dog dogs doing doll dolled dolling dolls dome domed domes doming
donate donated donates donating done doom doomed dooming dooms door doors dose dosed doses dosing
dot dots dove doves down downed downing downs doze dozed dozen dozens dozes dozing drab drabs drag
dragon dragons drags drain drained draining drains drake drakes draw drawing drawn draws dread
dreaded dreading dreads dream dreamed dreaming dreams dress dressed dresses dressing drew dried
drift drifted drifting drifts drink drinking drinks drip drips drive drives driving drone droned
drones droning drop drops drove droves drum drums dry drying dual duck ducked ducking ducks due duel
duels duet duets dug duke dukes dull dulled dulling dulls dump dumped dumping dumps dune dunes duo
duos dusk dust dusted dusting dusts duty dye dyed dyes dying each eager eagle eagles ear earl earls
early earn earned earnest earnests earning earns ears earth earthed earthing earths ease eased easel
easels eases easier easing east eastern easy eat eaten eats ebb ebbs echo echoed echoing echos edge
edged edges edging edit edited editing editor editors edits eel eels egg eggs ego egos eight eights
elbow elbowed elbowing elbows elder elders eldest elect elected electing elects elf elite elites elk
elks elm elms else ember embers emit emits empty emptying emu emus end ends endure endured endures
enduring enemy engine engines enjoy enjoyed enjoying enjoys enlist enlisted enlists enter entered
entering enters entire entry envy envying epic epics equal equals era eras erase erased erases
erasing erode eroded erodes eroding errand errands error errors estate estates eve even evened
evening evens event events ever every eves evil evils ewe ewes exam exams exit exited exiting exits
extra extras eye eyed eyes fable fabled fables face faced faces facing fact facts fad fade faded
fades fading fads fail failed failing fails faint fainted fainting faints fair fairing fairs fairy
faith faiths fake faked fakes faking fall falling fallow fallowed fallows falls false fame famed fan
fang fanged fangs fans far fare fared fares faring farm farmed farmer farmers farming farms fast
fasted fasting fasts fat fate fated fates father fathered fathers fating fats fawn fawned fawning
fawns fear feared fearing fears feast feasted feasting feasts feat feats fed feds fee feed feeding
feeds feel feeling feels fees feet feline felines fell felled felling fells felt felted felting
felts fence fenced fences fencing fern ferns ferry ferrying feud feuded feuding feuds fever fevered
fevers few field fielded fielding fields fiend fiends fig figs file filed files filing fill filled
filling fills film filmed filming films fin final finals finch finches find finding finds fine fined
fines finest fining fins fir fire fired fires firing firm firmed firming firms firs first firsts
fish fished fishes fishing fist fists fit fits five fives fix fixed fixes fixing flag flags flame
flamed flames flaming flap flaps flare flared flares flaring flash flashed flashes flashing flat
flats flaw flawed flawing flaws flax flea fleas fled flee flees fleet fleeted fleeting fleets flew
flint flints flip flips float floated floating floats flock flocked flocking flocks flood flooded
flooding floods floor floored flooring floors flora floras flour floured flouring flours flow flowed
flower flowered flowers flowing flows flu flute fluted flutes fluting fly flying foal foaled foaling
foals foam foamed foaming foams foe foes fog fogs foil foiled foiling foils fold folded folding
folds folk folks fond font fonts food foods fool fooled fooling fools foot footed footing foots for
force forced forces forcing ford forded fording fords forest forested forests forge forged forges
forging fork forked forking forks form formed forming forms fort forts foul fouled fouling fouls
found founded founding founds four fours fowl fowled fowling fowls fox foxed foxes foxing frail
frame framed frames framing free freed frees fresh fret frets fried friend friends frog frogs from
front fronted fronting fronts frost frosted frosting frosts fruit fruited fruiting fruits fry frying
fuel fuels full fulled fulling fulls fun fund funded funding funds fur furs fury fuse fused fuses
fusing gain gained gaining gains gait gaits gala galas gale gales game gamed games gaming gap gaps
garden gardened gardens gas gases gasp gasped gasping gasps gate gated gates gather gathered gathers
gating gave gaze gazed gazes gazing gear geared gearing gears geese gel gels gem gems gene genes
genie genies gentle gentled gentles gentling germ germs get gets giant giants gift gifted gifting
gifts gin ginger gingered gingers gins girl girls give given givens gives giving glad glade glades
glads glare glared glares glaring glass glassed glasses glassing gleam gleamed gleaming gleams glean
gleaned gleaning gleans glee glen glens glide glided glides gliding gloat gloated gloating gloats
globe globed globes globing glory glorying glove gloved gloves gloving glow glowed glowing glows
glue glued glues gluing gnat gnats gnome gnomes goal goals goat goats god gods gold golden golds
golf golfed golfing golfs gone good goose goosed gooses goosing got gourd gourds gown gowned gowning
gowns grab grabs grace graced graces gracing grade graded grades grading grain grained grains grand
grands grant granted granting grants grape grapes grass grassed grasses grassing grate grated grates
grating grave graved graves graving gray grays graze grazed grazes grazing great greats greed green
greened greening greens greet greeted greeting greets grew grid grids grief griefs grim grimed
griming grin grind grinding grinds grins grip griped griping grips grit grits groan groaned groaning
groans ground grounded grounds group grouped grouping groups grove groves grow growing growl growled
growling growls grown grows grub grubs guard guarded guarding guards guest guested guesting guests
guide guided guides guiding gulf gulfs gull gulled gulling gulls gum gums gust gusted gusting gusts
gut guts guy guying guys gym gyms habit habits had hail hailed hailing hails hair haired hairs half
hall halls halo haloed haloing halos halt halted halting halts ham hamlet hamlets hams hand handed
handing hands hang hanged hanging hangs hard hare hares haring harm harmed harming harms harp harped
harping harps harvest harvests has haste hasted hastes hasting hat hate hated hates hating hats haul
hauled hauling hauls have haven havens having hawk hawked hawking hawks hay haying haze hazed hazel
hazels hazes hazing head headed heading heads heal healed healing heals heap heaped heaping heaps
hear heard hearing hears heart hearts heat heated heater heaters heath heaths heating heats heavy
hedge hedged hedges hedging heed heeded heeding heeds heel heeled heeling heels heir heirs held
hello hellos helm helms help helped helping helps hem hems hen hens her herb herbs herd herded
herding herds here hermit hermits hero heron herons hid hide hided hides hiding high highs hike
hiked hikes hiking hill hills hilt hilts him hinge hinged hinges hinging hint hinted hinting hints
hip hips hire hired hires hiring his hit hits hive hives hiving hoard hoarded hoarding hoards hoe
hoed hoes hog hogs hoist hoisted hoisting hoists hold holding holds hole holed holes holing holy
home homes homing honest honey honeyed honeying honeys honor hood hooded hooding hoods hoof hoofed
hoofing hoofs hook hooked hooking hooks hoop hooped hooping hoops hoot hooted hooting hoots hop hope
hoped hopes hoping hops horn horned hornet hornets horns horse horsed horses horsing hose hosed
hoses hosing host hosted hosting hosts hot hotel hotels hound hounded hounding hounds hour hours
house housed houses housing hover hovered hovering hovers how howl howled howling howls hub hubs hue
hued hues hug huge hugs hull hulled hulling hulls hum human humans hums hung hunt hunted hunter
hunters hunting hunts hurl hurled hurling hurls hurt hurting hurts hush hushed hushes hushing husk
husked husking husks hut huts ice iced ices icing icon icons icy idea ideal ideals ideas idle idled
idling idol idols ignore ignored ignores ignoring ill image imaged images imaging imp imps inch
inched inches inching indeed indoor indoors ink inks inlet inlets inn inner inns insect insects
insert inserted inserts inside insides instead intent intents into invest invested invests ion ions
irate ire iris irises iron ironed ironing irons irony island islands isle isles itch itched itches
itching item items its ivory ivy jab jabs jade jaded jades jading jail jailed jailing jails jam jams
jar jars jaw jawed jawing jaws jay jays jest jested jesting jests jet jets jig jigs job jobs jog
jogs join joined joining joins joke joked jokes joking jolt jolted jolting jolts jot jots joy joying
joys jug jugs jump jumped jumping jumps jury just kale keel keeled keeling keels keen keened keening
keens keep keeping keeps keg kegs kelp kept kernel kernels key keyed keying keys kick kicked kicking
kicks kid kids kiln kilned kilning kilns kilt kilted kilts kin kind kinds king kingdom kingdoms
kings kiss kissed kisses kissing kit kite kited kites kiting kits kitten kittens knead kneaded
kneading kneads knee kneed knees knew knife knifed knifes knifing knit knits knot knots know knowing
knows lab label labels labor labs lace laced laces lacing lack lacked lacking lacks lad ladder
laddered ladders ladle ladled ladles ladling lads lady lag lags laid lair lairs lake lakes lamb
lambed lambing lambs lamp lamps lance lanced lances lancing land landed landing lands lane lanes
lantern lanterns lap laps lard larded larding lards large larges lark larked larking larks laser
lasers last lasted lasting late later laugh laughed laughing laughs lava law lawn lawns laws lay
layer layered layering layers laying lays lazy lazying lead leaded leader leaders leading leads leaf
leafed leafing leafs leak leaked leaking leaks lean leaned leaning leans leap leaped leaping leaps
learn learned learning learns learnt lease leased leases leash leashed leashes leashing leasing
least leather leathers leave leaved leaves leaving led ledge ledger ledgers ledges leek leeks left
leg legend legends legs lemon lemons lend lending lends lens lenses lent lentil lentils less lesson
lessons let letter lettered letters level levels lever levered levering levers levy levying liar
liars lick licked licking licks lid lids lie lied lies life lift lifted lifting lifts light lighted
lighting lights like liked likes liking lily limb limbs lime limed limes liming limp limped limping
limps line linear lined linen linens liner liners lines linger lingered lingers lining link linked
linking links lint linted linting lints lion lions lip lips list listed listen listened listens
listing lists lit litter littered litters little live lived liver livers lives living load loaded
loading loads loaf loafed loafing loafs loam loan loaned loaning loans local locals locate located
locates locating lock locked locking locks lodge lodged lodges lodging loft lofted lofting lofts log
logo logos logs lone long longed longer longing longs look looked looking looks loom loomed looming
looms loop looped looping loops loose loosed looses loosing loot looted looting loots lord lorded
lording lords lore lose loser losers loses losing loss losses lost lot lots loud love loved loves
loving low lower lowered lowering lowers lowing lows loyal luck lucked lucking lucks lump lumped
lumping lumps lunar lunch lunched lunches lunching lung lunged lunging lungs lure lures luring lurk
lurked lurking lurks lush lushes lute lutes mad made magic magics maid maids mail mailed mailing
mails main mains maize maizes make maker makers makes making male males mall malls malt malted
malting malts man mane manes mango manner mannered manners manor manors mantle mantled mantles
mantling many map maple maples maps march marched marches marching mare mares marine marines mark
marked market marketed markets marking marks marsh marshes mash mashed mashes mashing mask masked
masking masks mason masons mast masted master mastered masters masts mat match matched matches
matching mate mated mates mating mats may mayor mayors maze mazes mead meadow meadows meal meals
mean meaning means meant meat meats medal medals meek meet meeting meets melon melons melt melted
melting melts memo memos men mend mended mending mends mental mentor mentored mentors menu menus
mere meres merit merited meriting merits mesh meshed meshes meshing mess messed messes messing met
metal metals meteor meteors meter metered metering meters mice might mild mile miles milk milked
milking milks mill milled milling mills mime mimed mimes miming mind minded minding minds mine mined
miner mineral minerals miners mines mining minor minored minoring minors mint minted minting mints
minute minuted minutes minuting mire mired mires miring miss missed misses missing mist misted
mister misters misting mists mite mites mix mixed mixes mixing moan moaned moaning moans moat moated
moats mob mobs mode model models modern moderns modes moist mole moles money moneyed moneys monk
monks month months mood moods moon mooned mooning moons moor moored mooring moors moose mop mops
moral morals more mores moss mosses most motel motels moth mother mothered mothers moths motor
motored motoring motors mound mounded mounding mounds mount mounted mounting mounts mouse moused
mouses mousing mouth mouthed mouthing mouths move moved moves moving mow mowed mowing mows much mud
mug mugs mule mules muse mused muses music musics musing must musts mute muted mutes muting myth
myths nab nabs nag nags nail nailed nailing nails name named names naming nap naps nation nations
native natives nature natures navy near neared nearer nearest nearing neat neck necked necking necks
nectar need needed needing needle needled needles needling needs neon nerve nerved nerves nerving
nest nested nesting nestle nestled nestles nestling nests net nets nettle nettled nettles nettling
never new news newt newts next nice night nights nil nine nip nips noble nobles nod node nodes nods
noise noised noises noising none nook nooks noon nor north nose nosed noses nosing not note noted
notes notice noticed notices noticing noting noun nouns novel novels now nun nuns nurse nursed
nurses nursing nut nuts oak oaks oar oars oasis oat oath oaths oats obey obeyed obeying obeys oboe
oboes ocean oceans odd odds ode odes odor off often ogre ogres oil oils oily old olive olives omen
omens omit omits once one onion onions only onset onsets onto opal opals open opened opening opens
opera operas opt opts orange oranges orb orbit orbited orbiting orbits orbs orchard orchards orchid
orchids order ordered ordering orders ore ores organ organs orient oriented orients ornate other
others otter otters ounce ounces our out outer outs oval ovals oven ovens over overs owe owed owes
owing owl owls own owner owners owns oxen pace paced paces pacing pack packed packing packs pact
pacts pad pads page paged pages paging paid pail pails pain pained paining pains paint painted
painter painters painting paints pair paired pairing pairs pal pale paled pales paling palm palmed
palming palms pals pan pane panel panels panes pans paper papered papering papers parent parented
parents park parked parking parks parrot parroted parrots part parted parting parts party partying
pass passed passes passing past pasta pastas paste pasted pastel pastels pastes pasting pasture
pastured pastures pat path paths patio patios pats pause paused pauses pausing pave paved paves
paving paw pawed pawing pawn pawned pawning pawns paws pay paying pays pea peace peaces peach
peaches peak peaked peaking peaks pear pearl pearled pearling pearls pears peas peasant peasants
peat pecan pecans peck pecked pecking pecks pedal pedals peel peeled peeling peels peer peered
peering peers peg pegs pen pencil pencils penny pens people peopled peoples peopling perch perched
perches perching peril perils person persons pest pests pet petal petals pets pew pews phone phoned
phones phoning piano pianos pick picked picking picks pie piece pieced pieces piecing pier piers
pies pig pigs pike piked pikes piking pile piled piles piling pill pilled pilling pills pilot
piloted piloting pilots pin pine pined pines pining pink pinked pinking pinks pins pint pints pipe
piped pipes piping pirate pirated pirates pirating pit pits pity pitying place placed places placing
plain plains plan plane planed planes planet planets planing plans plant planted planter planters
planting plants plate plated plates plating play played playing plays plea plead pleaded pleading
pleads pleas plenty plod plods plot plots plow plowed plowing plows ploy ploys plug plugs plum
plumed pluming plums plus pluses pod pods poem poems poet poets point pointed pointing points poise
poised poises poising poke poked pokes poking polar pole poled poles poling pollen pond ponds pony
ponying pool pooled pooling pools poor pop pops porch porches pore pored pores poring pork port
portal portals ported porting ports pose posed poses posing post posted poster posters posting posts
pot potato pots pound pounded pounding pounds pour poured pouring pours power powered powering
powers praise praised praises praising pray prayed praying prays prey preyed preying preys price
priced prices pricing pride prided prides priding prime primed primes priming prince princes print
printed printing prints prize prized prizes prizing prod prods prone prop props prose proud prune
pruned prunes pruning pry prying pub pubs pull pulled pulling pulls pump pumped pumping pumps pun
puns pup pups pure purse pursed purses pursing push pushed pushes pushing put puts queen queened
queening queens quest quested questing quests quiet quieted quieting quiets quilt quilted quilting
quilts quit quite quits quiz rabbit rabbited rabbits race raced races racing rack racked racking
racks radio radioed radioing radios radish radishes raft rafted rafting rafts rag rage raged rages
raging rags raid raided raiding raids rail railed railing rails rain rained raining rains rainy
raise raised raises raisin raising raisins rake raked rakes raking ram ramp ramps rams ran ranch
ranched ranches ranching rang range ranged ranger rangers ranges ranging rank ranked ranking ranks
rant ranted ranting rants rap rapid rapids raps rare rares raring rash rashes rat rate rated rates
rather rating ratio ration rationed rations ratios rats rattle rattled rattles rattling raven
ravened ravening ravens raw ray rays reach reached reaches reaching react reacted reacting reacts
read reader readers reading reads ready readying real realm realms reap reaped reaper reapers
reaping reaps rear reared rearing rears reason reasoned reasons rebel rebels recent recite recited
recites reciting red reed reeds reef reefed reefing reefs reel reeled reeling reels regain regained
regains regal regaled regaling region regions reign reigned reigning reigns rein reined reining
reins relate related relates relating relax relaxed relaxes relaxing relay relayed relaying relays
relic relics rely relying remain remained remains remote remotes renew renewed renewing renews rent
rental rentals rented renting rents repair repaired repairs repay repaying repays repeat repeated
repeats reply replying reset resets resin resins resist resisted resists resort resorted resorts
rest rested resting rests result resulted results retail retailed retails retain retained retains
retire retired retires retiring return returned returns rib ribs rice rices rich riches ricing rid
riddle riddled riddles riddling ride rider riders rides ridge ridged ridges ridging riding rids rift
rifted rifting rifts rig right righted righting rights rigs rim rims rind rinds ring ringed ringing
rings rink rinks rinse rinsed rinses rinsing riot rioted rioting riots rip ripe ripen ripened
ripening ripens rips rise risen rises rising risk risked risking risks rite rites rival rivals river
rivers road roads roam roamed roaming roams roar roared roaring roars roast roasted roasting roasts
rob robe robed robes robin robing robins robot robots robs rock rocked rocking rocks rod rode rodent
rodents rodeo rodeos rods role roles roll rolled rolling rolls roof roofed roofing roofs rook rooked
rooking rooks room roomed rooming rooms roost roosted rooster roosters roosting roosts root rooted
rooting roots rope roped ropes roping rose roses rosy rot rotate rotated rotates rotating rots rough
roughed roughing roughs round rounded rounding rounds route routed routes routine routines routing
row rowed rowing rows royal royals rub rubs ruby rude rug rugs ruin ruined ruining ruins rule ruled
ruler rulers rules ruling rum rums run rune runes rung rungs runs rural rush rushed rushes rushing
rust rusted rusting rusts rut ruts rye sack sacked sacking sacks sad saddle saddled saddles saddling
safe safes sag saga sagas sage sages sags said sail sailed sailing sailor sailors sails saint
sainted saints sake salad salads sale sales salon salons salt salted salting salts salty salute
saluted salutes saluting same sames sand sandal sandals sanded sanding sands sandy sane sang sangs
sank sap saps sat satin sauce sauced sauces saucing save saved saves saving saw sawed sawing saws
say saying says scale scaled scales scaling scan scans scar scare scared scares scarf scarfed
scarfing scarfs scaring scars scene scenes scent scented scenting scents scone scones score scored
scores scoring scout scouted scouting scouts sea seal sealed sealing seals seam seamed seaming seams
sear searing sears seas season seasoned seasons seat seated seating seats secret secreted secrets
sedan sedans see seed seeded seeding seeds seek seeking seeks seem seemed seeming seems seen seep
seeped seeping seeps sees seize seized seizes seizing self sell selling sells senate senates senator
senators send sending sends senior seniors sense sensed senses sensing sent sermon sermons serpent
serpents serve served serves serving set sets settle settled settles settling seven sevens sew sewed
sewing sews shade shaded shades shading shadow shadowed shadows shake shakes shaking shame shamed
shames shaming shape shaped shapes shaping share shared shares sharing sharp sharped sharping sharps
she sheaf shear sheared shearing shears shed sheds sheep sheer sheered sheering sheers sheet
sheeting sheets shelf shell shelled shelling shells shelter shelters shield shielded shields shin
shine shined shines shining shins ship ships shire shires shirt shirted shirting shirts shoe shoes
shone shoot shooting shoots shop shops shore shored shores shoring short shorted shorting shorts
shot shots shout shouted shouting shouts show showed showing shows shut shuts shy shying sick sicked
sicking sicks side sided sides siding sift sifted sifting sifts sigh sighed sighing sighs sight
sighted sighting sights sign signed signing signs silent silents silk silks silo silos silt silted
silting silts silver silvered silvers sin since sing singed singer singers singing sings sink
sinking sinks sins sip sips sir siren sirens sirs sister sisters sit site sited sites siting sits
six sixes size sized sizes sizing skate skated skates skating ski skin skins skip skips skis sky
skying slab slabs slam slams slant slanted slanting slants slap slaps slate slated slates slating
sled sleds sleep sleeping sleeps sleet sleeted sleeting sleets slice sliced slices slicing slid
slide slides sliding slim slime slims slip slips slope sloped slopes sloping slot slots slow slowed
slowing slows slug slugs sly small smalls smart smarted smarting smarts smile smiled smiles smiling
smoke smoked smokes smoking snag snags snail snailed snailing snails snake snaked snakes snaking
snap snaps snare snared snares snaring sneer sneered sneering sneers snip sniped sniping snips snore
snored snores snoring snort snorted snorting snorts snout snouts snow snowed snowing snows snug
snugs soak soaked soaking soaks soap soaped soaping soaps soar soared soaring soars sob sobs sock
socked socking socks soda sodas sofa sofas soft soften softened softens soil soiled soiling soils
solar sold soldier soldiers sole soled soles solid solids soling solo soloed soloing solos solve
solved solves solving some son sonar sonars song songs sonnet sonnets sons soon soot sore sores sort
sorted sorting sorts soul souls sound sounded sounding sounds soup souped souping soups sour soured
souring sours south sow sowed sowing sown sows soy spa space spaced spaces spacing spade spaded
spades spading span spans spare spared spares sparing spas speak speaking speaks spear speared
spearing spears speed speeding speeds spell spelled spelling spells spend spending spends spent
spice spiced spices spicing spider spiders spin spine spines spins spire spires spoil spoiled
spoiling spoils spoon spooned spooning spoons spore spored spores sporing sport sported sporting
sports spot spots spout spouted spouting spouts spring springs sprout sprouted sprouts spun spur
spurs spy spying squire squired squires squiring stable stabled stables stabling stag stage staged
stages staging stags stain stained staining stains stair stairs stake staked stakes staking stale
staled stales staling stalk stalked stalking stalks stall stalled stalling stalls stand standing
stands star stare stared stares staring stars start started starting starts state stated states
stating station stations stay stayed staying stays steak steaks steal stealing steals steam steamed
steaming steams steed steeds steel steeled steeling steels steep steeped steeping steeps steer
steered steering steers stem stems step steps stern sterns stew stewed stewing stews stick sticking
sticks stile stiles still stilled stilling stills sting stinging stings stir stirs stole stolen
stoles stone stoned stones stoning stood stool stools stop stops storage store stored stores storing
stork storks storm stormed storming storms story stout stouts stove stoves strain strained strains
strand stranded strands strange strap straps straw strawed strawing straws stray strayed straying
strays stream streamed streams street streets stride strides striding string stringed strings stripe
striped stripes striping strong stun stuns sty such sue sued sues sugar sugared sugaring sugars
suing suit suite suited suites suiting suits sum summer summered summers sums sun sung sunny suns
sunset sunsets super supers sure surf surfed surfing surfs swan swans swap swaps sway swayed swaying
sways swear swearing swears sweat sweated sweating sweats sweet sweets swim swims sword swords tab
table tabled tables tabling tabs tag tags tail tailed tailing tailor tailored tailors tails take
taken takes taking tale talent talented talents tales talk talked talking talks tall talon talons
tame tamed tames taming tan tangle tangled tangles tangling tank tanked tanking tanks tans tap tape
taped tapes taping taps tar tars tart tarted tarting tarts task tasked tasking tasks taste tasted
tastes tasting tax taxed taxes taxi taxied taxiing taxing taxis tea teach teaches teaching teal
teals team teamed teaming teams teapot teapots tear teared tearing tears teas tease teased teases
teasing tee teen teens tees teeth teethed teethes teething tell telling tells ten tenant tenanted
tenants tend tended tender tendered tenders tending tends tennis tenor tenors tens tense tensed
tenses tensing tent tented tenting tents term termed terming terms terrain terrains test tested
testing tests text texted texting texts than thank thanked thanking thanks that thaw thawed thawing
thaws the their theirs them theme themed themes then there these theses they thief thin thing things
think thinking thinks thins third thirds this thistle thistles thorn thorns those thread threaded
threads threat threats three threes threw throne thrones throw throwing throws tide tides tiding
tidy tidying tie tied tier tiered tiers ties tiger tigers tile tiled tiles tiling till tilled
tilling tills tilt tilted tilting tilts timber timbered timbers time timed timer timers times timing
tin tinder tins tinsel tinsels tint tinted tinting tints tiny tip tips tire tired tires tiring titan
titans tithe tithed tithes tithing title titled titles titling toad toads toast toasted toaster
toasters toasting toasts today toe toes toga togaed togas toil toiled toiling toils token tokens
told toll tolled tolling tolls tomb tombed tombing tombs tome tomes ton tone toned tones tonic
tonics toning tons too took tool tooled tooling tools tooth toothed top tops torch torched torches
torching tore torn toss tossed tosses tossing total totals touch touched touches touching tour
toured touring tours tow toward towards towed towel towels tower towered towering towers towing town
towns tows toy toyed toying toys trace traced traces tracing track tracked tracking tracks tractor
tractors trade traded trader traders trades trading trail trailed trailing trails train trained
trainer trainers training trains trait traits tram trams trap traps travel travels tray trays tread
treading treads treasure treat treated treating treats tree trees trek treks trend trended trending
trends trial trials tribe tribes trick tricked tricking tricks tried trim trims trio trios trip
trips trod troll trolled trolling trolls trot trots trout trouts truce truces true trunk trunking
trunks trust trusted trusting trusts truth truths try trying tub tuba tubas tube tubed tubes tubing
tubs tuft tufted tufting tufts tug tugs tulip tulips tuna tunas tune tuned tunes tuning turf turfed
turfing turfs turn turned turning turnip turnips turns turtle turtles tusk tusked tusks tutor
tutored tutoring tutors twig twigs twin twine twined twines twining twins two twos type typed types
typing ugly uncle uncles under undo undoing union unions unit unite united unites uniting units
untie untied unties until upon upset upsets urge urged urges urging urn urns use used user users
uses using usual vain vale vales valid valley valleys value valued values valuing van vane vanes
vans vase vases vast vasts vat vats veal veer veered veering veers veil veiled veiling veils vein
veined veining veins vent vented venting vents verb verbs verse versed verses versing very vest
vested vesting vests vet veto vetoed vetoing vets via vial vials video videoed videoing videos view
viewed viewing views vile vine vines visit visited visiting visits vital vitals voice voiced voices
voicing void voided voiding voids vole voles vote voted votes voting vow vowed vowing vows wade
waded wades wading wag wage waged wages waging wagon wagons wags wail wailed wailing wails waist
waists wait waited waiter waiters waiting waits wake wakes waking walk walked walking walks wall
walled walling walls wand wander wandered wanders wands wane waned wanes waning want wanted wanting
wants war ward warded warding wards warm warmed warming warms warn warned warning warns wars wart
warts wary was wash washed washes washing wasp wasps waste wasted wastes wasting watch watched
watches watching water watered watering waters wave waved waves waving wax waxed waxes waxing way
ways weak wear wearing wears weary wearying weasel weaseled weasels weather weathers weave weaved
weaves weaving web webs wed wedge wedged wedges wedging weds weed weeded weeding weeds week weeks
weep weeping weeps weird well welled welling wells went wept were west western westerns wet whale
whaled whales whaling what wheat wheel wheeled wheeling wheels when where while whiled whiles
whiling white whited whites whiting who whole wholes why wide wife wig wigs wild wilds will willed
willing willow willows wills wilt wilted wilting wilts win wind winded winding winds wine wines wing
winged winging wings wining wink winked winking winks winner winners wins winter wintered winters
wipe wiped wipes wiping wire wired wires wiring wise wises wish wished wishes wishing wising wit
with withed withes withing wits woe woes wok woke woks wolf wolfed wolfing wolfs woman won wonder
wondered wonders wood wooded wooding woods wool word worded wording words wore work worked working
works world worlds worm wormed worming worms worn worse worst worsted worsting worsts worth would
woulds wove woven wrap wraps wren wrens write writes writing wrote yak yaks yam yams yard yards yarn
yarns yawn yawned yawning yawns year yearn yearned yearning yearns years yeast yeasts yell yelled
yelling yells yes yeses yet yew yews yield yielded yielding yields yoga yoke yoked yokes yoking yolk
yolked yolks you young your yours youth youths zap zaps zeal zero zeroed zeroing zeros zest zests
zinc zincs zip zips zone zoned zones zoning zoo zoos
