eh em en er ho id la lo mi oi pa re ta te ti
ahs cep cis col cos dag dal dap dis dos ems ere erg ern eta gad gam gar gat gen hie ide ids ins ire lac lat
lea lei mag med meg meh nae nah nee nos nth oca ohs ole orc ort pec pee pic pis rad rec rem ret rho roc sec sic sim sis
sol sot tam tat tho til tis tit tor
acer acme adit aeon aero agin alee alit amir anil ante aper apse aril cant carl ceil ceps cere cert
cess chad ciao cine cist cole cols cosh cote crit dado dags dais dals dang daps dell dene dhal dido
dint diss dosa doss drat elan emir ergo ergs erne erns erst etas gads gams gars gats geld ghat gird girt gite
goth grad grim grot hart hast hied hies hoar hoer hora hots icer ides ired lade laic lase lats leas leat
lech leno ling lino lira lire lite loci mage magi mags marc meds meed mega megs merc mesa meta mete
mien narc nard neap nils noel noes noir nori oast ocas orcs orle orts pate pecs peed pees pend pica pics
pied pita plat pled plie prat rads rale rami rand rani rase recs rets rhea rhos rial riel rime roan rocs sago sash
scat secs sera sere shad silo snit snot soca sols sori sots spec stat stoa tael tams taro tase tats tern tiro tits
torc tori tors tosh trad
acers acmes acned adios adits aeons aider aimer algid algin aline amine amirs anils anole antes antis
antre apers apter arete argot arils artel ascot ashed aspic astir atilt cadre caner cants caret
carls carte ceils cento ceres certs chads citer clade claro clast cline coati coles corer corse
costa cotes crape craps creel crits dados dater decal deist denes dhals dinar dinge dints dorsa
dosas doser droid dross echos eclat edema eland elans emend emirs enema eosin epact ergot erica
ernes erose ester gamin gaper garth gator gelid gesso ghats girds girts gites gnarl goeth goths
grads grist groat grots haled haler hared harts hider hoars hoers horas horst hoser icers ident
ileal ingle intel istle lacer lades laics lapis lased lases leats lenos lento lepta liane liens
lings linos liras liter loess mages maned mange marcs maser mater matin meeds mercs meted metes
miens miter nacre namer narcs nards nares natch neaps neath niter nitre nitro noels noirs noter
oared oasts oaten oater ocher octal orach orate oread osier paned pared pater pates pends picas
pieta piste pitas plats plier plies prang prate prats rales ramen ramie rands ranis rased rases ratel
rater reals recon recto redos renal resit resod retag rheas rials riels rimes rosin rotes sagos
salic saree sarge sarod scape scarp scrip seder senor serac serai seral sherd shier shoat shoer
slier socle spile spirt sprit stela stele stere stipe stoas strep stria tache taels tared tares
targe tarsi tased taser techs telco tench tepal terne terns tesla thane therm throe tiler tinea tined tings
tiros toile torcs toric torsi trans treed trigs trine
adepts ageism aiders aigret aimers alined alines amines anoles anther antres aorist aortic apices aplite
archer areole aretes argent argots artels ashier ashing ashler assort atoner atonic cadres caners
cantle cantor caplet carets caries carnet carnie carpel carter casein cation cental centos centra
chorea citers citral citron clades claros clines coater coatis coiner conies contra corers corses
costal costar coster crapes craton creels creole cretin cripes crista crosse dadoes daises darnel dasher
daters decals dement desalt dinars dinger dinges dingle direst dories dosers dossed dosser driest droids
earing edemas elands emends encash enemas engird engirt engram epacts ergots ericas escarp espial
esprit gainer gaited gaiter galled gamier gamine gamins gapers garths gasmen gasper gasser gators
gilled gnarls gratin groats hander haring hector hetman hiders horsts hosers idents imager imaret incest
inlace lacers laches lacier lading lasher lasing leaper lectin lessor lianes linage lineal linter
lipase lisper lister liters manges martin masher masted maters matier matins mensch merest meting
metred minter miters mitres nacres nailer namers nester nigher niters noetic noters oaters ochers
ogress oilcan orache orates oreads orgeat osiers pacier paling palled pallid palter parsec paster pastie
paters pelter petard pietas pilled pineal pinger placer plater prangs prated prates precis ragmen ramies
rapine rasing raster ratels raters ratlin reamed reclad recoat recoin recons rectal rectos redate
redeal rehang relace relict relist repast resaid resail rescan reseam reseat reshot resods resole
retags retape rhetor rochet rostra sagest sailer salter samite sarees sarges sarnie sarods sating satori
scaler scarer scathe sclera scoria sealer seamed seamer seater secant senora seracs serais shader
sharer shined shoats shoers sigher silane sinter slater smiter snider socles sparge spicer spined
spirea spired sprang stager staled stanch starer stelae steric sterna stoner storer striae taches tagine
tailer targes taring tasers teasel telcos telson tensor tepals thanes therms throes tilers tinger
tisane tocsin toiles tonier tricep trines triose trocar troche
aconite aigrets amender anthers arcsine areoles atoners atonies caliper candler cantles cantors
caplets carnets carnies carpels carters cations centals chanter charnel choreas cineast cistron
citrons clasher clasper coarsen coaters coiners contras crasher cratons creoles darnels dements
detrain dingers earings earless easting elastin elation enactor engirds engirts engrams erotica
estrade gainers gamines gnasher gratins hagride handers handsel hectors hetmans imagers
imarets inclose ingrate inlaces laciest lactone lactose ladling lassoer latices leapers lectins
linters maestri manchet mangier martins matcher minster mintage minters misrate nailers nailset nectars
noticer oestrin oilcans oraches orgeats paciest palling palters parings pealing pearled pedaler
pelters pestled petaled piaster piastre picrate pingers plaiter platers pleader pleaser pleater
plicate pranged precast prelate presale psalter raciest ragtime raiment ranched rashest ratline
ratlins ratting reaming rechart reclasp recoats recoins redates redeals redealt rehangs relaces
replate resoles retaped retapes retinal retsina rhetors rochets sainted saltern saltine salting
saltire sanicle scalers scalier scalper scleras seagirt sealers seaming sedater shrined slatier
slating solacer spacier spading sparged spectra spelter splicer stagers stagier staider stainer
staling standee stander stealer stearin sternal tagines tailers tangier tardies tarting tasered
terming tranche trenail triaged trocars troches
aconites actioner amenders astringe candlers centrals chanters cisterna corniest derating desalter
detrains elations enactors escarole ganister hagrides hoarsest insolate lacrosse lactones magister manchets
mangiest mintages notaries noticers pedalers pedaling picrates pilaster plaiters pleaders prelates
raiments randiest rangiest ratlines rattling redating retinals scantier senorita solacers spiracle
stancher starcher steading stringed tasering tradings tranches trenails
actioners escaroles narcotise sectional
