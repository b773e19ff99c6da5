a i o
ad ah am an as at do go ha he hi in is it ma me no oh on or pi so to
ace act add ado ads age ago aid ail aim air ale all alp alt and ant ape apt arc are arm art ash asp ass
ate cad cam can cap car cat con cot dad dam den did die dig din dip doe ear eat eel ego end eon era err
gal gap gas gel gem get gin git got had hag ham has hat hem hen her hid his hoe hog hot ice ill ion its
lad lag lap led lee leg let lid lie lip lit lot mac mad man mar mat men met nag nap net nil nip nit
nor not oar oat odd ode oil one ore pad pal pan par pat pea peg pen per pet pie pig pin pit rag ram
ran rap rat red rep rid rig rim rip rod roe rot sac sad sag sap sat sea see set she sin sip sir sit
sod son spa tad tag tan tap tar tea tee ten the tic tie tin tip toe tog ton
aced aces ache acne acre acts adds aged ages ahem aide aids ails aims airs ales aloe alps also alto
amen anti ants aped apes arch arcs arid arms arts cads came cams cane cans cape caps card care carp
cars cart case cash cast cats cent char chat cite clad clan clap clip clot coal coat coil coin cola
colt cone cons core corn cost cots cram dads dale dame damn dams dare darn dart dash date dead deal
dean dear deem deep deer deli dens dent dial died dies diet digs dill dine ding dins dips dire dirt
dish doer does dose drag dram drip each earl earn ears ease east eats echo edit eels egos else emit
ends eons epic eras errs etch gain gait gale gall gals game gape gaps gash gasp gate gear gems gent
germ gets gild gill gilt gins girl gist glad glen gnat goat goer goes gore gosh gram gran grid grin
grip grit hags hair hale hams hand hang hard hare harm hate hats head heal hear heat heir held hems
hens herd hero hers hide hind hire hoes hogs hose host ices icon idea idle into ions iota iron isle
item lace lads lags laid lain lair land lane laps lard lash lass last late lead lean leap leer lees
lend lens lent less lest lets liar lice lied lien lies line lint lion lips lisp list loan loin lone
lore lose loss lost lots mace macs made main mane mans mare mars mart mash mast mate math mats mead
mean meat meet mend mere mesh mine mint mire mist mite nags nail name nape naps near neat need nerd
nest nets nice nigh nips nits nose note oars oath oats odds odes ogre oils once ones oral orca ores
pace pact pads page paid pail pain pair pale pall pals pane pang pans pare pars part past pats peal
pear peas peat peel peer pegs pelt pens pert pest pets pier pies pigs pile pill pine ping pins pits
plan plea prig race rage rags raid rail rain rams rang rant raps rapt rare rash rasp rate rats read real
ream reap rear redo reds reed reel rein rend rent reps rest rice ride rids rigs rile rims rind ring
riot ripe rips rise rite road roar rode rods roes role rose rota rote rots sacs sage sags said sail
sale salt same sand sane sang sari sate scam scan scar seal seam sear seas seat sect seed seem seen
seep seer sees semi send sent sets sham shed shin shoe shot side sigh sign silt sine sing sire sirs
site slag slap slat sled slip slit sloe slot snag snap snip soar soda sods soil sole sore sort span
spar spat sped spin spit stag star stem step stir taco tads tags tail talc tale tame tang tans tape taps
tare tarn tarp tars tart teal team tear teas tech teed teem teen tees tend tens term than them then
tics tide tied tier ties tile tilt time tine ting tins tint tips tire toes toga togs toil tone tons tore
torn toss tram trap tree trig trim trio trip tsar
ached aches acorn acres actor adder adept adore aegis agent agile aided aides ailed aired aisle
alder alert alien align aloes alone alter altos amend amens angel anger angle angst anise antic
aping arced arise armed arose arson ashen ashes aside aspen asset aster atone cairn caned canes
canoe canto caper capes cards cared carer cares carol carps carts cased cases caste cater cease
cedar cents chant chaos chard charm chars chart chase chasm chats cheat chest chore chose cites
clans claps clash clasp class clean clear cleat clips clone close clots coals coast coats coils
coins colas colts cones coral cores corns crams crane crash crass crate cream crept cress crest
cries crisp crone cross dales dames damns dance dared dares darns darts dates deals dealt deans
dears deems deeps deign delta dense dents deter diets diner dines dings diode dirge doers dosed
doses drags drain drams drape dread dream dregs dress dried dries drips eared earls earns earth
eased easel eases eaten eater edits elate elder emits enact enter epics erase ethos gains gaits
gamer games gaped gapes gases gated gates gears gents germs ghost giant gilts girls glade gland
glean glide glint gnash gnats goats goers gores gorse grade grail grain grams grand grans grant
grape grasp grass grate great grids grime grind grins gripe grips grits gross hairs hales hands
hangs harem hares harms haste hater hates heads heals heard hears heart heats heirs herds hides
hinds hinge hired hires horse hoses hosts icons ideal ideas image inert inlet inset inter intro
iotas irate irons islet items laced laces laden ladle lairs lance lands lanes lapel lapse larch
lards laser lasso later leads leans leant leaps leapt learn lease leash least leers legal lends
leper liars lined liner lines lions litre loans loins loser loses maces mains manes manse march
mares marsh marts match mated mates maths meads means meant meats meets mends meres merit meter
metre miner mines mints mires miser mites mitre nadir nails named names napes nears needs neigh
nerds nicer noise notes oases oasis oaths ocean ochre odder ogres onset orals orcas other pacer
paces pacts padre paged pager pages pails pains pairs paled paler pales panel panes pangs pares
parse parts paste peals pearl pears peats pedal peels peers pelts penal peril petal peter piers
piled piles pined pines pings place plaid plain plait plane plate plead pleas pleat plied price
pride pried pries prigs prise raced racer races radio raged rages raids rails rains raise ranch
range rants rapid rated rates ratio reach react reads reams reaps rears recap redid reeds reels
reign reins relic relit remit rends rents repel resat reset resin rests retch retro rices rides
ridge riles rinds rings rinse riots ripen risen rises rites roach roads roars roast roles roses
rotas sages saint sales salon saner saris sated sates satin scald scale scalp scant scare scars
scent scion scone score scorn scram scrap scree seals sears seats sedan seers sepal sepia shade
shale shame shard share shear shied shine shire shoes shore short shots shred sided sides sigma
since singe sired siren sires sitar sited slain slang slant slate sleep sleet slept slice sling
sloes smart smear smite snail snare snarl sneer snide snipe snore snort soars sodas solar soles
sonar sonic sorer sores sorts space spade spare spate spear speed spelt spend spice spied spiel
spilt spine spire spite splat split sprat spree sprig stage stags staid stain stair stale stand
stare stars start stash stead steal steam steed steel steep steer stein steno stern stile stilt
sting stint stoic stole stone store strap strip tacos tails taint talcs tales talon tamed tamer tames
tangs taped taper tapes tapir tarns tarps tarts teach teals teams tears tease teems teens tends
tenor tense terms terse those tides tiers tiger tiles tilts timer times tines tinge tints tired
tires titan togas toils tonal toner tones tonic torch trace trade trail train trait trams traps
trash tread trees trend tress triad trial trice tried tries trims trios tripe trips tsars
acorns across action actors adders adored adores ageist agents airmen alders alerts aliens aligns allied
alpine alters amends angers angled anthem antics antler arched arches ardent arisen arises armies
arming arrest artist ascend ascent ashore asides asleep aspect aspire assert astern asters atones
cairns candle canoes canter cantos capers carers caress carols carpet carrot cartel carton cashed
casino caster castle castor caters ceases cedars censor cereal chants chards charms charts chased
chaser chaste cheats chores claret cleans clears cleats client clones closer closes closet coarse
corals cornea cornet corset cosier cosine cradle craned cranes crater crates creams crease crones
dancer dances danger dangle daring dating dealer deigns deltas demean denial denser depart desert
design detain deters diaper digest diners diodes dirges drains drapes dreads dreams dreamt drench
earned earths easels easing eaters eating eclair elapse elated elates elders eldest enacts endear
enigma enlist entail enters erased erases erotic escort gained gamers gander garden garish garnet
gashed gashes gasped gather geisha genial ghosts giants glints grades grails grains grands grants
grapes grated grates gratis greats grinds griped gripes haired handle hanged hanger harden harems
hasten haters hearts herald hernia hinder hinged hinges hoarse horses images ingest inlets
inmate insect insert insole inters intros lanced lancer lances lancet lander lapsed lasers lashed
lasted leader leaped learns learnt leased leaser leases lepers lesion lesser linear liners listen
litres locate losers magnet manger mantis margin marine marten master mating meaner mender merits
meters metres miners mirage mister nadirs nailed neared neater nectar neighs nested nicest nosier
notice oceans ochres octane oracle orient ornate others pacers padres pagers pained paired palest
pander parcel paring parsed parted pasted pastel pealed pearls pedals pedlar pelted perils pester
pestle petals peters petrel pinged pirate places plaice plaits planed plated plates pleads please
pleats pliers praise preset prices prides priest prised racers racist radios radish raided rained
raised raises ranged ranges ranted rapids rarest rasher rashes rasped rather rating ration ratios
reacts reaped reason recant recaps recast recess rector regain reigns relate relics remade remain
remand remits rename rental rented repaid repeal repeat repels resale reseal resend resent resign
resort rested retail retain retina ridges ringed rinsed ripens ripest roadie roasts roster sachet
sacred sadder saline salted sander satire scaled scales scared scares schema scorer scores scrape
scream screes script sealed seamen search seared seated sector sedate senate sender senior septic
serial shared shares shears shiner shores shorts shrine sighed signal signed signer signet silent
singed singer slated slicer snared snatch sniped sniper soared social solace sordid sorest sorter
sortie spacer spared spider spiral splice sprain spread spring sprite staged stages staler stamen
stance staple starch stared stares stench stigma stolen stores strain strait strand stream stride
string stripe taints talons tamers taming tandem tapers tapirs teamed teared teased teaser tender
tenors tensed tenser termed tigers timers tinder tinged tinges tinsel tirade titans toners tonics
tonsil tracer traces trades trails trains traits trance treads trench trends triads triage trials
triple
actions address alerted aligned altered anthems antlers archers arsenic article aspired astride
candles canters carpets carrots cartels cartons central cereals certain charter chaster cistern
clarets clashed clients closers coarser coaster corneas cornets cradles crashed craters creases
creator cronies dancers dangers darting dashing dealers dealing dearest demeans departs despair
detains diapers dossier dragnet draping earnest earshot eastern eclairs elapsed elastic endears
enigmas entails erasing gaiters gamiest ganders gardens garment garnets garnish gathers gnashed grained
granite granted grasped hamster handier handler handles hangers hardens heading hearing heralds herding
hernias hinders hoarser hostage inmates instead isolate lancers lancets landers larches lasting
latrine leaders leading leaping leasers locates magnets mangers marches margins marines martens
matches matings meander meanest menders migrant migrate minaret mirages nastier nearest notices
octanes oracles orients panders parcels parsing parties pastier pedlars petrels pillage pirates
placers plaster plastic pleased pleated praised predate radioed ranches rasping ratings rations
reactor reading realist reaping recants recital rectors regains relapse related relates reliant
relicts remains remands rematch renamed renames rentals repeals repeats replica resales rescale
reseals resting retails retains retinas roaches roadies roaster salient saltier sandier sardine
scanter scarlet searing seating section seminar senator shadier shading sharing shorter slander
smarted smarten smeared snarled solaces sparing speared special stained stapled stapler staring
stating steamed steamer stencil stinger stonier storage strange tandems tapered tasting teaming
tearing teasing tenders tirades toenail torches tracers trading trained traipse trances transit
trashes treadle treason triages triceps triples
adhering ancestor angriest articles calipers canister canoeist careless chandler charters clarinet
creation creators dragnets emigrant entrails gantries garments gradient grandest granites handlers
headings hearings hostages ingrates latrines mastered matchers meanders merchant migrants migrates
minarets particle pedestal pillaged pleading practise predates reaction reactors readings recitals
relapsed replicas rescales roadside scenario sedating shearing shortage smarting smearing snatcher
societal spearing spectral sprained starling starting steaming storages strained streamed toenails
treading treadles
carthorse casserole chandlers clarinets coastline creations emigrants garnished gradients mastering
merchants orchestra particles pedalling plastered reactions roadsides shortages smartened spreading
startling streaming tradesmen
