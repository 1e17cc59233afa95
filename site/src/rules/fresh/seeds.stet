// The seed of each fresh house, by its number. choosing.tests has the search that found them, which
// takes a quarter of an hour. People have saved and shared these houses, so they're never to
// change.
import ./names { Name, last_number }

pub fn seed_of(name: Name) -> Int {
  match name.kind {
    :cottage => cottages[name.number - 1]
    :manor => manors[name.number - 1]
    :palace => palaces[name.number - 1]
  }
}

const cottages: [Int; last_number] = [
  2, 1002, 5000, 13001, 33023, 63005, 70024, 85003, 86000, 91007, 130020, 150002, 152000, 162000,
  200001, 219008, 231003, 255001, 332002, 345002, 371006, 400001, 424006, 440001, 443007, 453016,
  478002, 504000, 520000, 566062, 590028, 606000, 794000, 801001, 812001, 1064018, 1125008, 1182020,
  1281001, 1297000, 1314000, 1320019, 1328000, 1333017, 1368005, 1453000, 1505010, 1529000, 1533061,
  1538030, 1540000, 1570003, 1615000, 1632005, 1635000, 1678000, 1699002, 1755003, 1795002, 1816000,
  1835000, 1850002, 1858001, 1904007, 1943015, 1978004, 2007038, 2008656, 2013003, 2016005, 2039003,
  2049001, 2150054, 2158020, 2228000, 2231002, 2242002, 2309009, 2353000, 2380028, 2381003, 2393004,
  2395008, 2404000, 2428001, 2431000, 2437001, 2467001, 2469001, 2473000, 2480006, 2490002, 2534008,
  2581004, 2594001, 2616033, 2620001, 2656003, 2657004, 2664001, 2666002, 2685000, 2688001, 2692005,
  2694047, 2724005, 2749001, 2935001, 2939000, 2967000, 3002002, 3030000, 3042005, 3078003, 3141005,
  3151004, 3187001, 3226344, 3246033, 3248000, 3326001, 3348000, 3413011, 3437004, 3450001, 3468001,
  3481003, 3552000, 3558001, 3619006, 3625003, 3656000, 3662027, 3678001, 3691003, 3736005, 3761001,
  3815002, 3821014, 3835001, 3877004, 4067000, 4085007, 4103017, 4115001, 4178023, 4190007, 4209010,
  4214006, 4279016, 4301017, 4309001, 4318001, 4330001, 4339004, 4344000, 4377012, 4398064, 4399003,
  4410003, 4440000, 4519001, 4525002, 4529002, 4538003, 4585001, 4616005, 4661240, 4709000, 4715004,
  4738001, 4779001, 4807001, 4837011, 4920001, 4938008, 4986011, 5022000, 5034006, 5065009, 5070003,
  5077003, 5243000, 5260002, 5263011, 5295021, 5314048, 5360000, 5377004, 5444011, 5445064, 5447312,
  5462004, 5493000, 5626003, 5683001, 5763041, 5902000, 5913005, 5925003, 5926011, 5937007, 5946000,
  5967011, 5989010, 6000000, 6085003, 6090001, 6117000, 6140037, 6239008, 6261002, 6289013, 6304002,
  6319001, 6359002, 6386002, 6414001, 6487004, 6494033, 6496000, 6546002, 6555001, 6560047, 6562002,
  6564009, 6566007, 6594017, 6625000, 6681004, 6761005, 6877001, 6920015, 6937008, 6990001, 6994001,
  7084003, 7149000, 7174003, 7182018, 7195000, 7245001, 7250000, 7252000, 7265004, 7272001, 7277000,
  7304006, 7311001, 7361006, 7364004, 7375001, 7397002, 7425002, 7452002, 7503000, 7524000, 7553014,
  7685006, 7849058, 7889001, 7890002, 7897027, 7921040, 7926000, 7938004, 7940002, 8017000, 8046001,
  8124008, 8133004, 8137025, 8165005, 8273000, 8279000, 8307002, 8328033, 8336007, 8353004, 8360002,
  8380006, 8390001, 8404000, 8442022, 8461000, 8469080, 8477001, 8488000, 8516003, 8523001, 8575002,
  8585007, 8622014, 8682016, 8683002, 8688007, 8691001, 8703440, 8715016, 8728044, 8731001, 8753001,
  8754002, 8814013, 8877000, 8966015, 8980007, 8982004, 9061001, 9083000, 9129008, 9164003, 9184004,
  9263011, 9270656, 9288006, 9290001, 9307003, 9324002, 9331001, 9345006, 9351000, 9356000, 9360007,
  9375001, 9434000, 9450000, 9451010, 9465001, 9474005, 9491002, 9496002, 9497031, 9505001, 9571015,
  9580010, 9586003, 9633001, 9740001, 9803004, 9813000, 9859007, 9944000, 10062001, 10112001,
  10158000, 10188001, 10208012, 10214001, 10255008, 10328003, 10349020, 10368003, 10377007,
  10378000, 10416000, 10419000, 10433005, 10569000, 10592005, 10600001, 10626000, 10684008,
  10685001, 10702003, 10741000,
]

const manors: [Int; last_number] = [
  11181, 27017, 28000, 74006, 79769, 121068, 163103, 223087, 235115, 248821, 367027, 372006, 379004,
  502004, 517124, 520017, 564364, 650027, 681037, 710030, 951024, 1044106, 1158728, 1212034,
  1222504, 1273774, 1305003, 1381013, 1432706, 1534139, 1669431, 1721120, 1727113, 1743007, 1789011,
  1964264, 2079791, 2101073, 2160075, 2248576, 2413137, 2649001, 2696041, 2730025, 2776614, 3050127,
  3142007, 3144666, 3200266, 3348215, 3466240, 3481042, 3529062, 3688022, 3809930, 4121028, 4178013,
  4179817, 4204698, 4262072, 4276193, 4325020, 4365046, 4396014, 4397000, 4400018, 4543005, 4578003,
  4644008, 4668003, 4744564, 4751317, 4809012, 4830198, 4878613, 4882029, 5013041, 5063124, 5206006,
  5242003, 5397179, 5426798, 5521146, 5524079, 5686581, 5815315, 5839023, 5874018, 5901494, 5936052,
  5983010, 6072006, 6116385, 6166223, 6170020, 6218823, 6309010, 6349037, 6530577, 6594005, 6626541,
  6662477, 6665031, 6694013, 6728789, 6810152, 6835367, 6851013, 6912021, 6949117, 6960023, 6964040,
  6987043, 7086007, 7100750, 7105003, 7213448, 7289352, 7345011, 7372160, 7407227, 7562187, 7636089,
  7692515, 7715069, 7753046, 7945642, 7976138, 8005189, 8010146, 8043033, 8068133, 8141003, 8186627,
  8244023, 8265271, 8367308, 8436725, 8483037, 8686131, 8723010, 8894027, 8912025, 8947698, 8951098,
  9129033, 9137128, 9252065, 9442603, 9446024, 9559379, 9662274, 9709115, 9760029, 9956345,
  10036153, 10078031, 10205005, 10242280, 10252197, 10255953, 10294007, 10334298, 10356030,
  10372007, 10465199, 10495069, 10526016, 10565075, 10608771, 10611003, 10650412, 10658807,
  10673054, 10690306, 10755412, 10756000, 10790016, 10827075, 10861096, 10972060, 11027020,
  11105070, 11157137, 11164004, 11218085, 11286086, 11311077, 11487038, 11574115, 11662028,
  11682518, 11693197, 11738307, 11748034, 11918003, 11942034, 11960554, 12008003, 12051070,
  12063051, 12109001, 12234505, 12270053, 12334001, 12363382, 12465039, 12642011, 12704010,
  12807071, 12979015, 13142000, 13183357, 13212010, 13218071, 13251050, 13272027, 13307004,
  13355096, 13372004, 13424252, 13635004, 13763815, 13799145, 13893052, 13919011, 13995147,
  14003045, 14161012, 14232712, 14241007, 14317022, 14374034, 14493278, 14552109, 14559550,
  14568079, 14721107, 14790826, 14816000, 14838066, 14966014, 14978060, 15132503, 15307664,
  15384572, 15403046, 15443203, 15542818, 15571139, 15751003, 15803281, 15854107, 15885051,
  15902170, 15905077, 16051514, 16253023, 16255005, 16300040, 16303020, 16343081, 16345048,
  16534008, 16555057, 16645457, 16687327, 16721151, 16769984, 16811177, 16883019, 16924103,
  16956022, 16999027, 17013679, 17081209, 17136172, 17222461, 17287017, 17345018, 17541664,
  17555010, 17673144, 17708007, 17762015, 17953115, 18032000, 18094152, 18098006, 18234001,
  18266039, 18288017, 18301053, 18375157, 18474022, 18507077, 18529029, 18636377, 18720236,
  18737753, 18825184, 18987723, 19138052, 19305543, 19384022, 19393003, 19453006, 19461874,
  19516085, 19522309, 19551010, 19574035, 19626032, 19693133, 19800012, 19935040, 19941035,
  20066079, 20087085, 20277061, 20303353, 20345560, 20378169, 20434157, 20460194, 20558046,
  20711007, 20806002, 20831295, 20978047, 20987041, 20999197, 21009011, 21067705, 21214033,
  21220015, 21222072, 21320013, 21366007, 21475440, 21504094, 21901005, 22021835, 22062021,
  22135738, 22380233, 22434027, 22536057, 22632006, 22670001, 22691271, 22733000, 22864148,
  22923026, 22969053, 23008012, 23024016, 23142045, 23229387, 23399757, 23505871, 23645432,
  23705001, 23807200, 23853728, 24019080,
]

const palaces: [Int; last_number] = [
  68008, 575000, 3190036, 4954009, 4957187, 13236034, 13639411, 14843119, 15183808, 18676001,
  19755905, 27074396, 27713410, 30009027, 30025943, 30161001, 30414119, 32505061, 34726232,
  38536361, 38635002, 39076032, 40973004, 41515253, 42351256, 43067104, 45163143, 46345025,
  51556197, 52235091, 59743030, 63649091, 66460326, 73914176, 77177118, 78087085, 81811797,
  82654245, 83600188, 84716097, 91275127, 93030356, 93288476, 93454384, 96550002, 99303051,
  102535015, 106749439, 114589088, 119691739, 120721039, 121186335, 122940001, 123466155, 123688009,
  126670012, 134567043, 135984012, 138139375, 138606103, 139126042, 140008242, 142125131, 146802226,
  147450519, 147775424, 149761071, 152916131, 154216279, 154615161, 154953021, 166066014, 167078085,
  167287020, 167508012, 167513035, 167653022, 169545175, 169827002, 175736081, 177052024, 177355244,
  178229059, 178951205, 181278100, 181408447, 184008254, 184735020, 186438004, 187700069, 189650009,
  191796116, 193133050, 196021382, 203910413, 205870020, 206371256, 207778012, 208236213, 209668077,
  210158007, 212709100, 215353062, 218157685, 223825036, 224139012, 224162365, 224986161, 226570000,
  230076061, 231337144, 240418047, 241089973, 245646177, 250304394, 250693278, 251631334, 252893171,
  257842431, 258788194, 266388245, 267795093, 270216018, 270903235, 273098158, 273389203, 279956410,
  280017638, 280306526, 284049050, 284290116, 287563183, 289891002, 293435109, 294220067, 299549059,
  309238225, 310209015, 312082088, 328062002, 328349332, 331794105, 333303244, 333366092, 350763384,
  350929698, 351185367, 351612400, 352866986, 358558282, 359024070, 359658430, 359746077, 364419612,
  364471291, 368030066, 368296095, 369943877, 376122205, 376389684, 376773021, 377919028, 378865094,
  379013766, 379508011, 380872011, 381330026, 382834880, 383267707, 387897150, 389624966, 393255050,
  393612098, 395515127, 396073877, 397170841, 397412362, 397618388, 399459006, 399732093, 401332000,
  402291005, 402896089, 403714219, 404355004, 405457296, 406148124, 411941021, 411981832, 415765038,
  423003032, 425023039, 427974185, 432981116, 433987281, 434692017, 434860027, 435331441, 439442592,
  440973748, 441242048, 441448017, 446237003, 450747314, 450777016, 451191121, 454224484, 454472380,
  455747070, 455885018, 456165421, 456858029, 461154008, 465660187, 468108028, 468809152, 474473056,
  474707338, 475885126, 478116001, 482981282, 483364041, 483735074, 484215406, 486283588, 488970100,
  490358246, 490478622, 491403068, 496829241, 497310016, 498492190, 502539019, 503468047, 525981042,
  528167091, 531696036, 533279002, 534067102, 536054370, 539296671, 539641743, 541593045, 546468158,
  547354897, 550569001, 553641553, 553833369, 554449048, 555845342, 556508023, 557537006, 569183218,
  572983520, 573268273, 574363013, 574704577, 574785990, 575128028, 577181872, 579186207, 580741011,
  580839034, 580900228, 581988097, 582548027, 585931023, 586651880, 590901153, 593352035, 597482147,
  600231403, 601088046, 601129281, 603506122, 606326069, 606500111, 608411000, 609066186, 610565107,
  611100675, 612075540, 612925331, 617197069, 617573009, 632661013, 636242081, 647089016, 653533183,
  654105720, 656014007, 656183784, 661876081, 663389526, 672239348, 678140470, 680204008, 687863055,
  687967892, 688400053, 690784086, 696403060, 696649015, 696684226, 697965036, 707460774, 708377170,
  708992304, 715408592, 717003064, 721210049, 721917050, 722502215, 727787132, 728438837, 728840073,
  730869088, 731649164, 733676071, 733835182, 734972128, 739669041, 739955052, 742623046, 742875296,
  742976026, 745592128, 749788741, 750325312, 751396032, 752518665, 757464615, 759442327, 760535031,
  760590305, 761960055, 762105116, 762862168, 763465042, 766873023, 770563036, 779405117, 780233244,
  787401015, 789973183, 790736229, 791577849, 792500035, 793357016, 795585128, 796072264, 796674890,
  801349047, 801691497, 807945064, 812420360, 813128675, 816406065, 816798149, 818140162, 819654069,
  820093592, 833587139, 833708634, 836953626, 898749364,
]
