a i o
ad ah am an as at do eh em en er go ha he hi ho id in is it la lo ma me mi no oh oi on or pa pi re
so ta te ti to
ace act add ado ads age ago ahs aid ail aim air ale all alp alt and ant ape apt arc are arm art ash
asp ass ate cad cam can cap car cat cep cis col con cos cot dad dag dal dam dap den did die dig din dip
dis doe dos ear eat eel ego ems end eon era ere erg ern err eta gad gal gam gap gar gas gat gel gem
gen get gin git got had hag ham has hat hem hen her hid hie his hoe hog hot ice ide ids ill ins ion ire
its lac lad lag lap lat lea led lee leg lei let lid lie lip lit lot mac mad mag man mar mat med meg meh
men met nae nag nah nap nee net nil nip nit nor nos not nth oar oat oca odd ode ohs oil ole one orc
ore ort pad pal pan par pat pea pec pee peg pen per pet pic pie pig pin pis pit rad rag ram ran rap
rat rec red rem rep ret rho rid rig rim rip roc rod roe rot sac sad sag sap sat sea sec see set she
sic sim sin sip sir sis sit sod sol son sot spa tad tag tam tan tap tar tat tea tee ten the tho tic tie
til tin tip tis tit toe tog ton tor
aced acer aces ache acme acne acre acts adds adit aeon aero aged ages agin ahem aide aids ails aims
airs alee ales alit aloe alps also alto amen amir anil ante anti ants aped aper apes apse arch arcs
arid aril arms arts cads came cams cane cans cant cape caps card care carl carp cars cart case cash
cast cats ceil cent ceps cere cert cess chad char chat ciao cine cist cite clad clan clap clip clot
coal coat coil coin cola cole cols colt cone cons core corn cosh cost cote cots cram crit dado dads
dags dais dale dals dame damn dams dang daps dare darn dart dash date dead deal dean dear deem deep
deer deli dell dene dens dent dhal dial dido died dies diet digs dill dine ding dins dint dips dire
dirt dish diss doer does dosa dose doss drag dram drat drip each earl earn ears ease east eats echo
edit eels egos elan else emir emit ends eons epic eras ergo ergs erne erns errs erst etas etch gads
gain gait gale gall gals game gams gape gaps gars gash gasp gate gats gear geld gems gent germ gets
ghat gild gill gilt gins gird girl girt gist gite glad glen gnat goat goer goes gore gosh goth grad
gram gran grid grim grin grip grit grot hags hair hale hams hand hang hard hare harm hart hast hate
hats head heal hear heat heir held hems hens herd hero hers hide hied hies hind hire hoar hoer hoes
hogs hora hose host hots icer ices icon idea ides idle into ions iota ired iron isle item lace lade
lads lags laic laid lain lair land lane laps lard lase lash lass last late lats lead lean leap leas
leat lech leer lees lend leno lens lent less lest lets liar lice lied lien lies line ling lino lint
lion lips lira lire lisp list lite loan loci loin lone lore lose loss lost lots mace macs made mage
magi mags main mane mans marc mare mars mart mash mast mate math mats mead mean meat meds meed meet
mega megs mend merc mere mesa mesh meta mete mien mine mint mire mist mite nags nail name nape naps
narc nard neap near neat need nerd nest nets nice nigh nils nips nits noel noes noir nori nose note
oars oast oath oats ocas odds odes ogre oils once ones oral orca orcs ores orle orts pace pact pads
page paid pail pain pair pale pall pals pane pang pans pare pars part past pate pats peal pear peas
peat pecs peed peel peer pees pegs pelt pend pens pert pest pets pica pics pied pier pies pigs pile
pill pine ping pins pita pits plan plat plea pled plie prat prig race rads rage rags raid rail rain
rale rami rams rand rang rani rant raps rapt rare rase rash rasp rate rats read real ream reap rear recs
redo reds reed reel rein rend rent reps rest rets rhea rhos rial rice ride rids riel rigs rile rime
rims rind ring riot ripe rips rise rite road roan roar rocs rode rods roes role rose rota rote rots sacs
sage sago sags said sail sale salt same sand sane sang sari sash sate scam scan scar scat seal seam
sear seas seat secs sect seed seem seen seep seer sees semi send sent sera sere sets shad sham shed shin
shoe shot side sigh sign silo silt sine sing sire sirs site slag slap slat sled slip slit sloe slot
snag snap snip snit snot soar soca soda sods soil sole sols sore sori sort sots span spar spat spec
sped spin spit stag star stat stem step stir stoa taco tads tael tags tail talc tale tame tams tang tans
tape taps tare tarn taro tarp tars tart tase tats teal team tear teas tech teed teem teen tees tend tens
term tern than them then tics tide tied tier ties tile tilt time tine ting tins tint tips tire tiro
tits toes toga togs toil tone tons torc tore tori torn tors tosh toss trad tram trap tree trig trim trio trip
tsar
acers ached aches acmes acned acorn acres actor adder adept adios adits adore aegis aeons agent
agile aided aider aides ailed aimer aired aisle alder alert algid algin alien align aline aloes
alone alter altos amend amens amine amirs angel anger angle angst anils anise anole antes antic
antis antre apers aping apter arced arete argot arils arise armed arose arson artel ascot ashed
ashen ashes aside aspen aspic asset aster astir atilt atone cadre cairn caned caner canes canoe
canto cants caper capes cards cared carer cares caret carls carol carps carte carts cased cases
caste cater cease cedar ceils cento cents ceres certs chads chant chaos chard charm chars chart
chase chasm chats cheat chest chore chose citer cites clade clans claps claro clash clasp class
clast clean clear cleat cline clips clone close clots coals coast coati coats coils coins colas
coles colts cones coral corer cores corns corse costa cotes crams crane crape craps crash crass
crate cream creel crept cress crest cries crisp crits crone cross dados dales dames damns dance
dared dares darns darts dater dates deals dealt deans dears decal deems deeps deign deist delta
denes dense dents deter dhals diets dinar diner dines dinge dings dints diode dirge doers dorsa
dosas dosed doser doses drags drain drams drape dread dream dregs dress dried dries drips droid
dross eared earls earns earth eased easel eases eaten eater echos eclat edema edits eland elans
elate elder emend emirs emits enact enema enter eosin epact epics erase ergot erica ernes erose
ester ethos gains gaits gamer games gamin gaped gaper gapes garth gases gated gates gator gears
gelid gents germs gesso ghats ghost giant gilts girds girls girts gites glade gland glean glide
glint gnarl gnash gnats goats goers goeth gores gorse goths grade grads grail grain grams grand
grans grant grape grasp grass grate great grids grime grind grins gripe grips grist grits groat
gross grots hairs haled haler hales hands hangs hared harem hares harms harts haste hater hates
heads heals heard hears heart heats heirs herds hider hides hinds hinge hired hires hoars hoers
horas horse horst hoser hoses hosts icers icons ideal ideas ident ileal image inert ingle inlet
inset intel inter intro iotas irate irons islet istle items laced lacer laces laden lades ladle
laics lairs lance lands lanes lapel lapis lapse larch lards lased laser lases lasso later leads
leans leant leaps leapt learn lease leash least leats leers legal lends lenos lento leper lepta
liane liars liens lined liner lines lings linos lions liras liter litre loans loess loins loser
loses maces mages mains maned manes mange manse march marcs mares marsh marts maser match mated
mater mates maths matin meads means meant meats meeds meets mends mercs meres merit meted meter
metes metre miens miner mines mints mires miser miter mites mitre nacre nadir nails named namer
names napes narcs nards nares natch neaps nears neath needs neigh nerds nicer niter nitre nitro
noels noirs noise noter notes oared oases oasis oasts oaten oater oaths ocean ocher ochre octal
odder ogres onset orach orals orate orcas oread osier other pacer paces pacts padre paged pager
pages pails pains pairs paled paler pales paned panel panes pangs pared pares parse parts paste
pater pates peals pearl pears peats pedal peels peers pelts penal pends peril petal peter picas
piers pieta piled piles pined pines pings piste pitas place plaid plain plait plane plate plats
plead pleas pleat plied plier plies prang prate prats price pride pried pries prigs prise raced
racer races radio raged rages raids rails rains raise rales ramen ramie ranch rands range ranis
rants rapid rased rases rated ratel rater rates ratio reach react reads reals reams reaps rears
recap recon recto redid redos reeds reels reign reins relic relit remit renal rends rents repel
resat reset resin resit resod rests retag retch retro rheas rials rices rides ridge riels riles
rimes rinds rings rinse riots ripen risen rises rites roach roads roars roast roles roses rosin
rotas rotes sages sagos saint sales salic salon saner saree sarge saris sarod sated sates satin
scald scale scalp scant scape scare scarp scars scent scion scone score scorn scram scrap scree
scrip seals sears seats sedan seder seers senor sepal sepia serac serai seral shade shale shame
shard share shear sherd shied shier shine shire shoat shoer shoes shore short shots shred sided
sides sigma since singe sired siren sires sitar sited slain slang slant slate sleep sleet slept
slice slier sling sloes smart smear smite snail snare snarl sneer snide snipe snore snort soars
socle sodas solar soles sonar sonic sorer sores sorts space spade spare spate spear speed spelt
spend spice spied spiel spile spilt spine spire spirt spite splat split sprat spree sprig sprit
stage stags staid stain stair stale stand stare stars start stash stead steal steam steed steel
steep steer stein stela stele steno stere stern stile stilt sting stint stipe stoas stoic stole
stone store strap strep stria strip tache tacos taels tails taint talcs tales talon tamed tamer tames
tangs taped taper tapes tapir tared tares targe tarns tarps tarsi tarts tased taser teach teals
teams tears tease techs teems teens telco tench tends tenor tense tepal terms terne terns terse
tesla thane therm those throe tides tiers tiger tiler tiles tilts timer times tinea tined tines
tinge tings tints tired tires tiros titan togas toile toils tonal toner tones tonic torch torcs
toric torsi trace trade trail train trait trams trans traps trash tread treed trees trend tress
triad trial trice tried tries trigs trims trine trios tripe trips tsars
acorns across action actors adders adepts adored adores ageism ageist agents aiders aigret aimers airmen
alders alerts aliens aligns alined alines allied alpine alters amends amines angers angled anoles anthem
anther antics antler antres aorist aortic apices aplite arched archer arches ardent areole aretes
argent argots arisen arises armies arming arrest artels artist ascend ascent ashier ashing ashler
ashore asides asleep aspect aspire assert assort astern asters atoner atones atonic cadres cairns
candle caners canoes canter cantle cantor cantos capers caplet carers caress carets caries carnet
carnie carols carpel carpet carrot cartel carter carton casein cashed casino caster castle castor
caters cation ceases cedars censor cental centos centra cereal chants chards charms charts chased
chaser chaste cheats chorea chores citers citral citron clades claret claros cleans clears cleats
client clines clones closer closes closet coarse coater coatis coiner conies contra corals corers
cornea cornet corses corset cosier cosine costal costar coster cradle craned cranes crapes crater
crates craton creams crease creels creole cretin cripes crista crones crosse dadoes daises dancer dances
danger dangle daring darnel dasher daters dating dealer decals deigns deltas demean dement denial
denser depart desalt desert design detain deters diaper digest dinars diners dinger dinges dingle
diodes direst dirges dories dosers dossed dosser drains drapes dreads dreams dreamt drench driest droids
earing earned earths easels easing eaters eating eclair edemas elands elapse elated elates elders
eldest emends enacts encash endear enemas engird engirt engram enigma enlist entail enters epacts
erased erases ergots ericas erotic escarp escort espial esprit gained gainer gaited gaiter galled
gamers gamier gamine gamins gander gapers garden garish garnet garths gashed gashes gasmen gasped
gasper gasser gather gators geisha genial ghosts giants gilled glints gnarls grades grails grains
grands grants grapes grated grates gratin gratis greats grinds griped gripes groats haired hander
handle hanged hanger harden harems haring hasten haters hearts hector herald hernia hetman hiders
hinder hinged hinges hoarse horses horsts hosers idents imager images imaret incest ingest inlace
inlets inmate insect insert insole inters intros lacers laches lacier lading lanced lancer lances
lancet lander lapsed lasers lashed lasher lasing lasted leader leaped leaper learns learnt leased
leaser leases lectin lepers lesion lesser lessor lianes linage lineal linear liners linter lipase
lisper listen lister liters litres locate losers magnet manger manges mantis margin marine marten
martin masher masted master maters matier mating matins meaner mender mensch merest merits meters
meting metred metres miners minter mirage mister miters mitres nacres nadirs nailed nailer namers
neared neater nectar neighs nested nester nicest nigher niters noetic nosier noters notice oaters
oceans ochers ochres octane ogress oilcan orache oracle orates oreads orgeat orient ornate osiers
others pacers pacier padres pagers pained paired palest paling palled pallid palter pander parcel paring
parsec parsed parted pasted pastel paster pastie paters pealed pearls pedals pedlar pelted pelter
perils pester pestle petals petard peters petrel pietas pilled pineal pinged pinger pirate placer places
plaice plaits planed plated plater plates pleads please pleats pliers praise prangs prated prates
precis preset prices prides priest prised racers racist radios radish ragmen raided rained raised
raises ramies ranged ranges ranted rapids rapine rarest rasher rashes rasing rasped raster ratels
raters rather rating ration ratios ratlin reacts reamed reaped reason recant recaps recast recess
reclad recoat recoin recons rectal rector rectos redate redeal regain rehang reigns relace relate
relics relict relist remade remain remand remits rename rental rented repaid repast repeal repeat
repels resaid resail resale rescan reseal reseam reseat resend resent reshot resign resods resole
resort rested retags retail retain retape retina rhetor ridges ringed rinsed ripens ripest roadie
roasts rochet roster rostra sachet sacred sadder sagest sailer saline salted salter samite sander
sarees sarges sarnie sarods sating satire satori scaled scaler scales scared scarer scares scathe
schema sclera scorer scores scoria scrape scream screes script sealed sealer seamed seamen seamer
search seared seated seater secant sector sedate senate sender senior senora septic seracs serais
serial shader shared sharer shares shears shined shiner shoats shoers shores shorts shrine sighed
sigher signal signed signer signet silane silent singed singer sinter slated slater slicer smiter
snared snatch snider sniped sniper soared social socles solace sordid sorest sorter sortie spacer
spared sparge spicer spider spined spiral spirea spired splice sprain sprang spread spring sprite staged
stager stages staled staler stamen stance stanch staple starch stared starer stares stelae stench
steric sterna stigma stolen stoner storer stores strain strait strand stream striae stride string
stripe taches tagine tailer taints talons tamers taming tandem tapers tapirs targes taring tasers
teamed teared teased teasel teaser telcos telson tender tenors tensed tenser tensor tepals termed
thanes therms throes tigers tilers timers tinder tinged tinger tinges tinsel tirade tisane titans
tocsin toiles toners tonics tonier tonsil tracer traces trades trails trains traits trance treads
trench trends triads triage trials tricep trines triose triple trocar troche
aconite actions address aigrets alerted aligned altered amender anthems anthers antlers archers
arcsine areoles arsenic article aspired astride atoners atonies caliper candler candles canters
cantles cantors caplets carnets carnies carpels carpets carrots cartels carters cartons cations
centals central cereals certain chanter charnel charter chaster choreas cineast cistern cistron
citrons clarets clashed clasher clasper clients closers coarsen coarser coaster coaters coiners
contras corneas cornets cradles crashed crasher craters cratons creases creator creoles cronies
dancers dangers darnels darting dashing dealers dealing dearest demeans dements departs despair
detains detrain diapers dingers dossier dragnet draping earings earless earnest earshot eastern
easting eclairs elapsed elastic elastin elation enactor endears engirds engirts engrams enigmas
entails erasing erotica estrade gainers gaiters gamiest gamines ganders gardens garment garnets
garnish gathers gnashed gnasher grained granite granted grasped gratins hagride hamster handers handier
handler handles handsel hangers hardens heading hearing hectors heralds herding hernias hetmans
hinders hoarser hostage imagers imarets inclose ingrate inlaces inmates instead isolate laciest
lactone lactose ladling lancers lancets landers larches lassoer lasting latices latrine leaders
leading leapers leaping leasers lectins linters locates maestri magnets manchet mangers mangier
marches margins marines martens martins matcher matches matings meander meanest menders migrant
migrate minaret minster mintage minters mirages misrate nailers nailset nastier nearest nectars noticer
notices octanes oestrin oilcans oraches oracles orgeats orients paciest palling palters panders
parcels parings parsing parties pastier pealing pearled pedaler pedlars pelters pestled petaled
petrels piaster piastre picrate pillage pingers pirates placers plaiter plaster plastic platers
pleader pleased pleaser pleated pleater plicate praised pranged precast predate prelate presale
psalter raciest radioed ragtime raiment ranched ranches rashest rasping ratings rations ratline
ratlins ratting reactor reading realist reaming reaping recants rechart recital reclasp recoats
recoins rectors redates redeals redealt regains rehangs relaces relapse related relates reliant
relicts remains remands rematch renamed renames rentals repeals repeats replate replica resales
rescale reseals resoles resting retails retains retaped retapes retinal retinas retsina rhetors
roaches roadies roaster rochets sainted salient saltern saltier saltine salting saltire sandier
sanicle sardine scalers scalier scalper scanter scarlet scleras seagirt sealers seaming searing
seating section sedater seminar senator shadier shading sharing shorter shrined slander slatier
slating smarted smarten smeared snarled solacer solaces spacier spading sparged sparing speared
special spectra spelter splicer stagers stagier staider stained stainer staling standee stander
stapled stapler staring stating stealer steamed steamer stearin stencil sternal stinger stonier
storage strange tagines tailers tandems tangier tapered tardies tarting tasered tasting teaming
tearing teasing tenders terming tirades toenail torches tracers trading trained traipse trances
tranche transit trashes treadle treason trenail triaged triages triceps triples trocars troches
aconites actioner adhering amenders ancestor angriest articles astringe calipers candlers canister
canoeist careless centrals chandler chanters charters cisterna clarinet corniest creation creators
derating desalter detrains dragnets elations emigrant enactors entrails escarole ganister gantries
garments gradient grandest granites hagrides handlers headings hearings hoarsest hostages ingrates
insolate lacrosse lactones latrines magister manchets mangiest mastered matchers meanders merchant migrants
migrates minarets mintages notaries noticers particle pedalers pedaling pedestal picrates pilaster pillaged
plaiters pleaders pleading practise predates prelates raiments randiest rangiest ratlines rattling
reaction reactors readings recitals redating relapsed replicas rescales retinals roadside scantier
scenario sedating senorita shearing shortage smarting smearing snatcher societal solacers spearing spectral
spiracle sprained stancher starcher starling starting steading steaming storages strained streamed stringed
tasering toenails tradings tranches treading treadles trenails
actioners carthorse casserole chandlers clarinets coastline creations emigrants escaroles garnished
gradients mastering merchants narcotise orchestra particles pedalling plastered reactions roadsides
sectional shortages smartened spreading startling streaming tradesmen
