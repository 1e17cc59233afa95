// The seed of each fresh house, by its number. choosing.tests has the search that found them, which
// takes twenty minutes. People have saved and shared these houses, so they're never to change.
import ./names { Name, last_number }

pub fn seed_of(name: Name) -> Int {
  match name.kind {
    :cottage => cottages[name.number - 1]
    :manor => manors[name.number - 1]
    :palace => palaces[name.number - 1]
  }
}

const cottages: [Int; last_number] = [
  2, 1002, 5000, 13000, 33023, 63002, 70043, 85000, 86000, 91006, 130011, 150002, 152000, 162000,
  200001, 219008, 231003, 255001, 332000, 345016, 371006, 400001, 424006, 440000, 443007, 453016,
  478002, 504000, 520000, 566029, 590028, 606000, 794000, 801000, 812001, 1064014, 1125008, 1182002,
  1217027, 1281000, 1297000, 1328000, 1333017, 1368002, 1453000, 1505010, 1529000, 1533061, 1538030,
  1540000, 1570003, 1615000, 1632005, 1678000, 1795001, 1816000, 1835000, 1858003, 1879003, 1941001,
  1943002, 1978004, 2007038, 2008656, 2013003, 2039003, 2133001, 2150020, 2158004, 2190022, 2198000,
  2228000, 2242000, 2309000, 2353000, 2355003, 2380028, 2381003, 2393003, 2395008, 2404000, 2428001,
  2431000, 2437001, 2467000, 2473000, 2479001, 2480006, 2490000, 2581004, 2594001, 2616005, 2620001,
  2645003, 2656003, 2657004, 2664001, 2666002, 2685000, 2688001, 2692005, 2694002, 2724005, 2749001,
  2935001, 2939000, 2967000, 3002002, 3006020, 3030000, 3042005, 3078003, 3141005, 3151004, 3187001,
  3226329, 3246001, 3248000, 3277008, 3348000, 3395015, 3413011, 3437004, 3450001, 3468001, 3481003,
  3552000, 3556002, 3619006, 3656000, 3662027, 3677001, 3678002, 3691003, 3736005, 3749000, 3761001,
  3799003, 3821014, 3835000, 3877000, 3966010, 4067000, 4115000, 4178008, 4190000, 4209010, 4214003,
  4279016, 4301003, 4309001, 4318001, 4330000, 4339003, 4344000, 4377012, 4381000, 4398029, 4399000,
  4440000, 4479006, 4525002, 4529002, 4562002, 4585000, 4616005, 4661240, 4675001, 4709000, 4715001,
  4738000, 4779001, 4807000, 4837011, 4912001, 4920000, 4986011, 5000000, 5034001, 5065003, 5070003,
  5163001, 5240012, 5243000, 5260002, 5263010, 5295002, 5314048, 5329012, 5354000, 5360000, 5377001,
  5444011, 5445064, 5447312, 5462004, 5480000, 5493000, 5516000, 5544000, 5551000, 5557023, 5626003,
  5627001, 5712000, 5733011, 5740003, 5763033, 5952001, 5967011, 5989008, 6046000, 6085002, 6117000,
  6140037, 6241002, 6289002, 6304001, 6319001, 6359002, 6386002, 6414001, 6416002, 6449000, 6457001,
  6465000, 6476000, 6487000, 6494033, 6496000, 6530007, 6555000, 6560047, 6564001, 6594001, 6615000,
  6681003, 6761005, 6865001, 6877001, 6937008, 6990001, 6994001, 7032005, 7046000, 7072024, 7075001,
  7084002, 7162417, 7174003, 7182006, 7195000, 7245001, 7250000, 7252000, 7253000, 7265004, 7277000,
  7279005, 7311001, 7361001, 7364000, 7397000, 7452000, 7503000, 7509000, 7553010, 7568003, 7685006,
  7849011, 7889001, 7890002, 7897027, 7918000, 7921040, 7926000, 7938004, 8017000, 8040000, 8046000,
  8133004, 8137025, 8165005, 8273000, 8307002, 8328031, 8336006, 8349000, 8353003, 8370000, 8380006,
  8390001, 8404000, 8442003, 8461000, 8469051, 8477000, 8488000, 8523001, 8580000, 8585007, 8622014,
  8682003, 8683000, 8688006, 8703440, 8715016, 8728008, 8731001, 8753001, 8802002, 8814005, 8845002,
  8877000, 8894001, 8982000, 9061000, 9083000, 9164000, 9184004, 9236000, 9263001, 9288002, 9290000,
  9307000, 9314000, 9331001, 9345006, 9351000, 9356000, 9360005, 9362001, 9434000, 9435002, 9451010,
  9455000, 9465001, 9474005, 9491000, 9497015, 9505000, 9571005, 9580010, 9586002, 9633001, 9662056,
  9675000, 9740001, 9813000, 9859007, 9944000, 10032007, 10062001, 10076010, 10112000, 10158000,
  10188001, 10208004, 10328003, 10349006, 10377000, 10378000, 10416000, 10419000, 10433001,
  10494000,
]

const manors: [Int; last_number] = [
  2076, 27017, 28000, 74006, 77166, 121070, 163096, 223087, 235002, 248692, 289013, 367027, 372006,
  379002, 440206, 502004, 517124, 564364, 650021, 681006, 710003, 796521, 819350, 951002, 980009,
  1044106, 1158728, 1273774, 1305003, 1319034, 1338020, 1345031, 1362182, 1374457, 1381013, 1432151,
  1534139, 1612597, 1669431, 1727068, 1743007, 1761793, 1789011, 1892092, 1961003, 1964264, 2013006,
  2034003, 2079592, 2101065, 2160031, 2165549, 2214786, 2248692, 2384062, 2599005, 2612002, 2649001,
  2651070, 2661348, 2696041, 2730010, 2776429, 2841222, 3115001, 3172043, 3200018, 3382056, 3440732,
  3481015, 3529062, 3688022, 3783041, 3793180, 3809368, 3916046, 3983229, 3995033, 4121028, 4126007,
  4164054, 4169597, 4179325, 4204698, 4262072, 4325020, 4365037, 4386122, 4397000, 4400005, 4477003,
  4500076, 4543004, 4578003, 4644008, 4698000, 4744564, 4751317, 4767849, 4809010, 4830052, 4859020,
  4878613, 4882029, 5013030, 5063124, 5168781, 5206006, 5360009, 5397179, 5426798, 5521146, 5524079,
  5557371, 5647073, 5686581, 5725151, 5783390, 5815315, 5839003, 5860028, 5874018, 5901340, 5983048,
  6072006, 6134109, 6163040, 6166053, 6170020, 6218823, 6243109, 6349029, 6461661, 6481412, 6516965,
  6594004, 6614005, 6626541, 6662154, 6665031, 6694013, 6728789, 6732064, 6741102, 6780688, 6805072,
  6810139, 6851003, 6912021, 6938030, 6949049, 6987043, 7015001, 7213312, 7280283, 7289352, 7298388,
  7345011, 7372160, 7407190, 7459632, 7562003, 7636061, 7688007, 7692211, 7715069, 7753046, 7822313,
  7945343, 7976138, 8005189, 8010066, 8040030, 8043005, 8068133, 8141003, 8186627, 8244023, 8265271,
  8278502, 8307098, 8348184, 8367308, 8436725, 8686131, 8723010, 8894019, 8926001, 8947632, 8974310,
  9129011, 9137735, 9202075, 9243028, 9252065, 9362030, 9426191, 9446024, 9559379, 9578404, 9606354,
  9649977, 9709037, 9760029, 9883042, 9956345, 10078031, 10205005, 10212005, 10242280, 10252197,
  10316015, 10334298, 10356030, 10372002, 10403245, 10451607, 10466013, 10564004, 10565076,
  10608590, 10658807, 10673054, 10690007, 10755184, 10756000, 10790016, 10827075, 10861008,
  10972060, 11027020, 11069007, 11105008, 11128202, 11157137, 11218037, 11281850, 11298299,
  11311077, 11335309, 11477061, 11487020, 11499033, 11574084, 11592004, 11662017, 11682166,
  11693197, 11738190, 11748034, 11918003, 11937736, 11942034, 11960554, 12008003, 12012203,
  12051070, 12063019, 12109001, 12121618, 12200789, 12234171, 12270053, 12334001, 12404300,
  12465036, 12544180, 12642011, 12704010, 12807071, 12859573, 13074063, 13096837, 13110000,
  13142000, 13183197, 13212003, 13218027, 13251050, 13272027, 13307004, 13316022, 13331069,
  13383026, 13424252, 13462095, 13573236, 13635004, 13763034, 13799145, 13837002, 13893015,
  13895013, 13929112, 13931108, 13970305, 13995147, 14003045, 14116825, 14144049, 14161012,
  14232712, 14241007, 14317013, 14374013, 14435022, 14470965, 14493066, 14506878, 14530015,
  14552109, 14559022, 14568079, 14721107, 14790826, 14816000, 14838066, 14975589, 14978060,
  15036065, 15095767, 15283220, 15307664, 15322105, 15403046, 15443026, 15533100, 15542059,
  15571017, 15751003, 15781046, 15803281, 15854107, 15871138, 15885011, 15899451, 15902170,
  15905077, 16037009, 16253023, 16255005, 16300040, 16303004, 16343081, 16345048, 16377018,
  16485382, 16539037, 16645457, 16687327, 16721151, 16769984, 16811177, 16883019, 16918706,
  16924009, 16956012, 17013260, 17081209, 17136172, 17222461, 17282015, 17345015, 17493111,
  17552355, 17555010,
]

const palaces: [Int; last_number] = [
  68008, 575000, 1387265, 3237238, 4954029, 4957187, 6929334, 7118174, 8415344, 8497068, 10356044,
  10460295, 12437097, 13006441, 13236034, 13639411, 14843119, 15183808, 18676001, 19046099,
  19981308, 21023466, 21261034, 25007370, 26499091, 26732034, 27074165, 27713095, 28329206,
  30009027, 30025084, 30161001, 30414050, 32505061, 33469260, 34677090, 34726156, 36408083,
  36799437, 38509131, 38580051, 38635002, 39367061, 42351256, 43067104, 43073133, 44273179,
  45163029, 45904016, 46400708, 48675018, 53101509, 54440255, 54881731, 59743015, 61132066,
  62957155, 63298038, 63649091, 63753996, 68346071, 68900024, 70981614, 72435630, 73731430,
  77177118, 77421038, 78087085, 80334872, 80473016, 81811934, 82654154, 83093865, 85403057,
  85437924, 86781756, 90086448, 90184227, 91275127, 91852225, 93030075, 93288135, 93454099,
  95208039, 95517142, 95638009, 96407682, 97421155, 98894995, 99206558, 99303051, 100548176,
  104066156, 104770295, 105314001, 106749096, 108315392, 108639457, 113427056, 114589088, 116079931,
  117592427, 117647016, 117701012, 119385061, 120007073, 120721008, 121186271, 122940001, 123466155,
  123688009, 123922491, 126670012, 127535257, 127721017, 128525466, 136447500, 136449048, 136955143,
  137387182, 138606103, 139126012, 140008242, 141722616, 141796066, 141931005, 142125131, 145499188,
  145750105, 146802183, 147362582, 147450143, 147775424, 149761071, 151208104, 152180018, 152916131,
  154216054, 154953021, 155228160, 155318075, 155898352, 155985220, 156787097, 158370378, 161824173,
  162056183, 163731084, 164216076, 164443512, 164541436, 164950090, 166066014, 167078085, 167287020,
  167351025, 167475552, 167513035, 167915179, 169545175, 169827002, 172469111, 172911425, 173855093,
  174372071, 175221054, 175521062, 177052024, 177385775, 177444536, 178229014, 178951042, 179706235,
  180048365, 180257210, 180448097, 180472124, 180636285, 180761107, 180816792, 181278100, 181408447,
  181442089, 181569026, 183689679, 183713148, 183912391, 184008254, 184150419, 186438004, 187700069,
  189653030, 190046123, 190522325, 191796013, 192495329, 196021340, 196513177, 197088157, 197806365,
  198064354, 199931007, 200851276, 201924917, 202268207, 202389012, 202534014, 203255025, 203667030,
  207778012, 208297084, 209668077, 209833709, 210311670, 210947143, 211329128, 212702086, 215353009,
  215362640, 216695028, 220518146, 220615915, 221494052, 223825036, 223888021, 224139012, 224162011,
  224986076, 226570000, 228252464, 228878010, 230076061, 230635140, 230770066, 230775020, 231075106,
  231337144, 231611301, 233253174, 233278021, 236316346, 237441042, 237937074, 240480367, 240715357,
  245646177, 245957358, 246995053, 248314964, 249351066, 250048030, 250304161, 250566501, 250602392,
  250666004, 250693278, 251462515, 254141082, 255146057, 255506514, 258332594, 259433269, 259840878,
  263395443, 263584333, 266388127, 266919207, 267795093, 269132374, 269898178, 269997929, 270008084,
  270216008, 270332066, 272042121, 272401133, 272457641, 273098027, 273389203, 274067159, 274597381,
  278512888, 278588401, 279998729, 280017016, 280306006, 281688439, 281973626, 283578094, 283916028,
  284049027, 284290116, 284691474, 286384362, 290351978, 290685057, 292075146, 292404007, 293435109,
  294220027, 294275009, 294859230, 295334011, 306699008, 308332008, 308484015, 308986001, 309061805,
  309168000, 309238210, 309568029, 309799324, 310914012, 311793770, 312372312, 312942020, 313020789,
  315018014, 315492197, 316072015, 316518042, 316651014, 317601029, 317730412, 318774038, 320800330,
  322745011, 322772168, 323029848, 323195911, 323454459, 327318161, 331794060, 332595201, 333303119,
  334549471, 339067030, 339469072, 340120025, 341903536, 343173091, 345341018, 345460050, 346751071,
  347610327, 349564214, 349592042, 351185253, 352120918, 354331654, 358558282, 358705806, 359658430,
  359746077, 359791113, 360965793, 362997011, 364419612, 364471291, 365122310, 365325106, 369943056,
  370130381, 376389684, 376773012, 377919015,
]
