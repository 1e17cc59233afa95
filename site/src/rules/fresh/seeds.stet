// The seed of each fresh house, by its number. choosing.tests has the search that found them, which
// takes twenty minutes. People have saved and shared these houses, so they're never to change.
import ./names { Name, last_number }

pub fn seed_of(name: Name) -> Int {
  match name.kind {
    :cottage => cottages[name.number - 1]
    :manor => manors[name.number - 1]
    :palace => palaces[name.number - 1]
  }
}

const cottages: [Int; last_number] = [
  2, 1002, 5000, 13000, 33023, 63002, 70043, 85000, 86000, 91006, 130011, 150002, 152000, 162000,
  200001, 219008, 231003, 255001, 332001, 345002, 371006, 400001, 424006, 440001, 443007, 453016,
  478002, 504000, 520000, 566029, 590028, 606000, 794000, 801000, 812001, 1064014, 1125008, 1182002,
  1217027, 1281000, 1297000, 1328000, 1333017, 1368002, 1453000, 1505010, 1529000, 1533061, 1538030,
  1540000, 1570003, 1615000, 1632005, 1678000, 1795001, 1816000, 1835000, 1858003, 1879003, 1941002,
  1943002, 1978004, 2007038, 2008656, 2013003, 2039003, 2133001, 2150020, 2158004, 2190022, 2198000,
  2228000, 2242000, 2309000, 2353000, 2355003, 2380028, 2381003, 2393003, 2395008, 2404000, 2428001,
  2431000, 2437001, 2467000, 2473000, 2479001, 2480006, 2490000, 2581004, 2594001, 2616005, 2620001,
  2645003, 2656003, 2657004, 2664001, 2666002, 2685000, 2688001, 2692005, 2694002, 2724005, 2749001,
  2935001, 2939000, 2967000, 3002002, 3006020, 3030000, 3042005, 3078003, 3141005, 3151004, 3187001,
  3226329, 3246001, 3248000, 3277008, 3348000, 3395015, 3413011, 3437004, 3450001, 3468001, 3481003,
  3552000, 3556002, 3619006, 3656000, 3662027, 3677001, 3678002, 3691003, 3736005, 3749000, 3761001,
  3799003, 3821014, 3835000, 3877000, 3966010, 4067000, 4115001, 4178008, 4190000, 4209010, 4214003,
  4279016, 4301003, 4309001, 4318001, 4330000, 4339003, 4344000, 4377012, 4381000, 4398029, 4399000,
  4440000, 4479006, 4525002, 4529002, 4562002, 4585000, 4616005, 4661240, 4675001, 4709000, 4715001,
  4738000, 4779001, 4807001, 4837011, 4912001, 4920001, 4938000, 4986011, 5000000, 5034001, 5065003,
  5070003, 5240049, 5260002, 5263010, 5295002, 5314048, 5329012, 5360000, 5377001, 5409000, 5440095,
  5444011, 5445064, 5447312, 5462004, 5480000, 5493000, 5516000, 5546001, 5551000, 5626003, 5627001,
  5649006, 5694003, 5733011, 5740003, 5763033, 5952001, 5963001, 5967011, 5989010, 6000000, 6085002,
  6117000, 6140037, 6241002, 6289002, 6304001, 6319001, 6359002, 6386002, 6414001, 6416002, 6449000,
  6457001, 6465000, 6487001, 6494033, 6496000, 6555003, 6560047, 6564001, 6566007, 6594001, 6615000,
  6625000, 6681004, 6761005, 6865001, 6877001, 6937008, 6990001, 6994001, 7032005, 7046004, 7072024,
  7075001, 7084002, 7174003, 7182018, 7195000, 7245001, 7250000, 7252000, 7253000, 7265004, 7277000,
  7311001, 7361001, 7364000, 7375001, 7397000, 7452001, 7503000, 7524000, 7553010, 7578000, 7685006,
  7692001, 7715027, 7803023, 7820058, 7822005, 7889001, 7890002, 7897027, 7921040, 7926000, 7938004,
  7965001, 7967195, 8017000, 8039001, 8040000, 8046000, 8111001, 8137025, 8273000, 8307002, 8328031,
  8336006, 8349000, 8353004, 8360002, 8370000, 8380006, 8390001, 8442003, 8469051, 8477000, 8488000,
  8585007, 8622014, 8649003, 8668002, 8682003, 8683000, 8688006, 8703440, 8715016, 8728008, 8731001,
  8736000, 8753001, 8814005, 8824002, 8845017, 8877000, 8894001, 8982004, 9061001, 9164002, 9184004,
  9263011, 9288006, 9290000, 9307002, 9314000, 9331001, 9345006, 9351000, 9417003, 9434000, 9435002,
  9451010, 9465001, 9474005, 9475000, 9491000, 9497015, 9525000, 9571005, 9580010, 9586002, 9633001,
  9662056, 9675000, 9740001, 9845005, 9859029, 9944000, 10062001, 10112000, 10158000, 10159001,
  10188001, 10208004, 10328003, 10344000, 10349006, 10416000, 10419000, 10427001, 10475000,
  10494000,
]

const manors: [Int; last_number] = [
  2076, 27017, 28000, 74006, 77166, 121070, 163103, 223087, 235002, 248692, 289013, 367027, 372006,
  379002, 487698, 502015, 517124, 564364, 650021, 681034, 705144, 710003, 796521, 819350, 951002,
  980009, 1044106, 1158728, 1273774, 1305003, 1319034, 1338020, 1345031, 1358001, 1362176, 1381013,
  1432151, 1534139, 1669431, 1727068, 1743007, 1761793, 1789011, 1892092, 1961003, 1964264, 2013006,
  2034003, 2079592, 2101065, 2160031, 2165549, 2214786, 2248692, 2384062, 2599005, 2612002, 2649001,
  2696041, 2730025, 2776429, 2841222, 3115001, 3172043, 3200018, 3466049, 3481039, 3529062, 3573074,
  3688005, 3783041, 3793180, 3809368, 3916046, 3983229, 3995135, 4121028, 4169597, 4179325, 4204698,
  4262072, 4325020, 4365037, 4386122, 4397000, 4400018, 4477003, 4500076, 4543004, 4578003, 4644008,
  4668003, 4744564, 4751317, 4809010, 4830052, 4859020, 4878613, 4882029, 5013032, 5063124, 5168781,
  5206006, 5242003, 5397179, 5426798, 5521146, 5524079, 5557371, 5647073, 5686581, 5725151, 5783390,
  5815315, 5839003, 5874018, 5901340, 5983132, 6072006, 6134109, 6163043, 6166120, 6170020, 6218823,
  6243109, 6349029, 6461661, 6594005, 6614005, 6626541, 6662154, 6665031, 6694013, 6713011, 6732188,
  6741102, 6780688, 6805072, 6810139, 6851013, 6912021, 6938030, 6949049, 6987043, 7015001, 7213312,
  7280283, 7289352, 7345011, 7372160, 7407190, 7459632, 7461368, 7562187, 7636025, 7688092, 7692211,
  7715069, 7753046, 7822313, 7945343, 7976138, 8005189, 8010066, 8040030, 8043005, 8068133, 8141003,
  8186627, 8244023, 8265271, 8278502, 8307098, 8348184, 8367308, 8436725, 8686131, 8723010, 8894019,
  8926001, 8947632, 8974310, 9129011, 9137735, 9202075, 9243028, 9252065, 9362494, 9426191, 9446024,
  9559379, 9578404, 9606354, 9649977, 9709037, 9760029, 9883042, 9956345, 10078031, 10205005,
  10212005, 10242280, 10252197, 10316015, 10334298, 10356030, 10372002, 10403245, 10451607,
  10466013, 10564004, 10565076, 10608590, 10658807, 10673054, 10690007, 10755412, 10756000,
  10790016, 10827075, 10861008, 10972060, 11027020, 11069007, 11105008, 11128202, 11157137,
  11218037, 11281850, 11298299, 11311077, 11335309, 11477061, 11487020, 11499033, 11574084,
  11592035, 11662017, 11682166, 11693197, 11738190, 11748034, 11918003, 11937736, 11942034,
  11960554, 12008003, 12031041, 12051070, 12063051, 12109001, 12121618, 12200789, 12234171,
  12270053, 12334001, 12404300, 12465036, 12544180, 12642011, 12704010, 12807071, 12859573,
  13074063, 13096837, 13110000, 13142000, 13183197, 13212003, 13218027, 13251050, 13272027,
  13307004, 13316022, 13331069, 13383026, 13424252, 13462095, 13573236, 13635004, 13763034,
  13799145, 13837002, 13893015, 13895013, 13931108, 13970305, 13995147, 14003045, 14116825,
  14144049, 14161012, 14232712, 14241007, 14317022, 14374013, 14435022, 14470965, 14493066,
  14506878, 14530015, 14552109, 14559022, 14568079, 14716031, 14721107, 14790826, 14816000,
  14838066, 14975589, 14978060, 15036151, 15095767, 15283220, 15307664, 15322174, 15403077,
  15443026, 15533100, 15542059, 15571017, 15751003, 15781046, 15803281, 15854107, 15871138,
  15885051, 15899451, 15902170, 15905077, 16037009, 16253023, 16255005, 16300040, 16303020,
  16343081, 16345048, 16377018, 16485382, 16555057, 16645457, 16687327, 16721151, 16769984,
  16811177, 16883019, 16918706, 16924009, 16956012, 16999027, 17013260, 17081209, 17136172,
  17177005, 17202076, 17222461, 17282015, 17345015, 17493111, 17552355, 17555010, 17673144,
  17708007, 17762015, 17883195, 18032000,
]

const palaces: [Int; last_number] = [
  68008, 575000, 1387265, 3237238, 4954029, 4957187, 8467169, 8497081, 10356064, 10460295, 12437097,
  13006441, 13236034, 13639411, 14843119, 15183808, 18676001, 19046099, 19981308, 21023466,
  21261127, 22807056, 25007370, 26732034, 27074165, 27713095, 28329206, 30009027, 30025084,
  30161001, 30414050, 32505061, 33469260, 34677090, 34726156, 36941001, 38415046, 38509131,
  38635002, 40973004, 41515253, 41558372, 41906678, 42351256, 43067104, 43073133, 44273179,
  45163029, 45904016, 46400708, 48675073, 53101509, 54440255, 54881731, 59743015, 61132066,
  62957155, 63298038, 65640666, 66460326, 68346202, 68900024, 70981614, 72435630, 73731430,
  77177118, 77421038, 78087085, 80334872, 80473016, 81811934, 82654154, 83093865, 85403057,
  85437924, 86781756, 90086496, 93030075, 93288135, 93454099, 95517142, 95638009, 96407682,
  97421183, 98894995, 99206558, 99303051, 100548176, 104066156, 104770295, 105314001, 106749096,
  108315392, 108639457, 113427056, 114589088, 116079931, 117592427, 117647016, 117701012, 119385061,
  120007073, 120721008, 121186335, 122940001, 123466155, 123688009, 123922491, 126670012, 131815046,
  132677463, 133615276, 135984012, 136447500, 136449048, 136978470, 138139524, 139330645, 139833163,
  140008242, 141722839, 141931005, 142125131, 145499188, 145750105, 146802183, 147362582, 147450143,
  147777001, 149938130, 150586052, 150857095, 151208104, 152308000, 152916131, 154216054, 154953021,
  155228160, 155318075, 155898352, 155985220, 156787097, 158370378, 161824173, 162056183, 163731084,
  164216076, 164443512, 164946058, 164950227, 166066014, 167078085, 167287020, 167351025, 167513035,
  167653022, 169545175, 171281101, 171767083, 172469099, 174372071, 175394340, 175521062, 175573055,
  175736045, 177052024, 177444266, 178229014, 178951042, 179706742, 180048365, 180257210, 180636285,
  180761107, 180816792, 181278100, 181349734, 181442089, 181569026, 183689679, 184008254, 184735020,
  186438004, 187700069, 189653041, 190412027, 190549051, 191796013, 192495329, 196021382, 203728309,
  203954829, 207778012, 208236073, 208297103, 208316522, 209668077, 209833709, 210311670, 210947143,
  211329128, 212702086, 215353009, 215362640, 220615613, 221494052, 223825036, 223888021, 224139012,
  224162011, 224986076, 225581360, 226137234, 228252464, 228878010, 230775020, 231075106, 231337144,
  231611335, 233108080, 233253174, 233278021, 236316346, 237441042, 237937074, 240480367, 240715357,
  245646177, 245957358, 246995053, 248314964, 249351066, 250048030, 250304161, 250566501, 250602392,
  250666004, 250693278, 251462515, 254141082, 255146057, 255562056, 257823654, 257842208, 258332594,
  261282000, 262955603, 266388245, 267316984, 269132374, 269898178, 269997929, 270008084, 270216014,
  270903008, 271523203, 272042121, 273098033, 273389203, 274067159, 274597381, 280017016, 280306006,
  281688439, 281973626, 282293097, 283499350, 283578094, 283916084, 286921016, 289304016, 289891002,
  290685865, 292075146, 293435109, 294220027, 295287001, 295334011, 306699008, 308332008, 308484015,
  308986001, 309061805, 309168000, 309238210, 309568029, 310209015, 310682502, 312942020, 313020789,
  315018014, 315492197, 316072015, 316518042, 316651014, 317601029, 317730412, 318774038, 320800330,
  322745011, 322772168, 323029848, 323195911, 323454459, 327318161, 331794060, 332595201, 333303119,
  334549471, 339067030, 339469072, 340120025, 341903536, 343173091, 345341018, 345460050, 346751071,
  347610327, 349564214, 349592079, 351185253, 352866422, 355343105, 358052344, 358558282, 358705806,
  359658430, 359746077, 359791113, 361118449, 362778419, 362912003, 363001277, 367073017, 367955001,
  368030066, 368296086, 369943056, 370130381, 376773012, 377919015, 377939129, 378865094, 379013766,
  379508011, 380872011, 381330026, 381913223, 381948379, 382834880, 383617283, 385097001, 385208241,
  388528063, 388880690, 390521466, 391825152, 392182012, 393011110, 393255050, 393612098, 394994129,
  395102164, 395880151, 396187224, 396370550,
]
