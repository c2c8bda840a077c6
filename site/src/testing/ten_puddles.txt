2715934728 {"stet_version":2,"forests":{"own":{"now":336,"weather":{"began":-100,"ends":0,"next":1340},"puddles":[{"at":{"x":1293.3761,"y":70.875885},"radius":42,"depth":9000,"water":8664,"is_shaded":true,"larvae":[],"is_filled":false},{"at":{"x":720.04456,"y":873.2854},"radius":41.755104,"depth":7006,"water":0,"is_shaded":false,"larvae":[],"is_filled":true},{"at":{"x":264.17255,"y":503.0838},"radius":41.511322,"depth":4354,"water":0,"is_shaded":false,"larvae":[],"is_filled":true},{"at":{"x":701.3793,"y":322.06714},"radius":41.268658,"depth":7676,"water":0,"is_shaded":false,"larvae":[],"is_filled":true},{"at":{"x":1015.1461,"y":263.45438},"radius":41.027107,"depth":7929,"water":0,"is_shaded":false,"larvae":[],"is_filled":true},{"at":{"x":1761.2814,"y":1041.484},"radius":40.786674,"depth":7909,"water":0,"is_shaded":false,"larvae":[],"is_filled":true},{"at":{"x":1231.1381,"y":812.075},"radius":40.547356,"depth":6489,"water":0,"is_shaded":false,"larvae":[],"is_filled":true},{"at":{"x":148.03885,"y":152.88326},"radius":40.309155,"depth":6012,"water":0,"is_shaded":false,"larvae":[],"is_filled":true},{"at":{"x":84.30901,"y":878.00116},"radius":40.072067,"depth":4195,"water":0,"is_shaded":false,"larvae":[],"is_filled":true},{"at":{"x":852.34357,"y":328.7889},"radius":39.836094,"depth":5992,"water":0,"is_shaded":false,"larvae":[],"is_filled":true},{"at":{"x":1123.8574,"y":769.99475},"radius":39.601242,"depth":5355,"water":0,"is_shaded":false,"larvae":[],"is_filled":true},{"at":{"x":744.1712,"y":1007.20575},"radius":39.3675,"depth":4756,"water":0,"is_shaded":false,"larvae":[],"is_filled":true},{"at":{"x":1572.1534,"y":424.68234},"radius":39.134876,"depth":6999,"water":0,"is_shaded":false,"larvae":[],"is_filled":true},{"at":{"x":1621.4934,"y":833.4862},"radius":38.903366,"depth":5621,"water":0,"is_shaded":false,"larvae":[],"is_filled":true},{"at":{"x":433.92227,"y":652.5342},"radius":38.672974,"depth":4842,"water":0,"is_shaded":false,"larvae":[],"is_filled":true},{"at":{"x":1540.9386,"y":975.99976},"radius":38.4437,"depth":5396,"water":0,"is_shaded":false,"larvae":[],"is_filled":true},{"at":{"x":863.2143,"y":124.43893},"radius":38.215538,"depth":4114,"water":0,"is_shaded":false,"larvae":[],"is_filled":true},{"at":{"x":1169.3192,"y":135.3604},"radius":37.988495,"depth":5040,"water":0,"is_shaded":false,"larvae":[],"is_filled":true},{"at":{"x":806.1576,"y":487.24304},"radius":37.76256,"depth":5844,"water":0,"is_shaded":false,"larvae":[],"is_filled":true},{"at":{"x":942.9153,"y":592.4856},"radius":37.53775,"depth":7703,"water":0,"is_shaded":false,"larvae":[],"is_filled":true},{"at":{"x":395.1356,"y":325.02454},"radius":37.31405,"depth":6348,"water":0,"is_shaded":false,"larvae":[],"is_filled":true},{"at":{"x":1654.3965,"y":323.5683},"radius":37.091465,"depth":7681,"water":0,"is_shaded":false,"larvae":[],"is_filled":true},{"at":{"x":1261.1384,"y":420.93625},"radius":36.87,"depth":4494,"water":4158,"is_shaded":false,"larvae":[],"is_filled":false},{"at":{"x":1470.4216,"y":210.16866},"radius":36.64965,"depth":6228,"water":0,"is_shaded":false,"larvae":[],"is_filled":true},{"at":{"x":1036.7849,"y":1015.0542},"radius":36.430412,"depth":7104,"water":0,"is_shaded":false,"larvae":[],"is_filled":true},{"at":{"x":949.32886,"y":471.69717},"radius":36.212296,"depth":7443,"water":0,"is_shaded":false,"larvae":[],"is_filled":true},{"at":{"x":298.54556,"y":394.94928},"radius":35.99529,"depth":6199,"water":0,"is_shaded":false,"larvae":[],"is_filled":true},{"at":{"x":463.23544,"y":1049.0339},"radius":35.7794,"depth":3963,"water":0,"is_shaded":false,"larvae":[],"is_filled":true},{"at":{"x":1506.9691,"y":580.56964},"radius":35.56463,"depth":4683,"water":0,"is_shaded":false,"larvae":[],"is_filled":true},{"at":{"x":1511.1544,"y":1077.5864},"radius":35.35097,"depth":4832,"water":0,"is_shaded":false,"larvae":[],"is_filled":true},{"at":{"x":593.4214,"y":844.4088},"radius":35.138428,"depth":5573,"water":0,"is_shaded":false,"larvae":[],"is_filled":true},{"at":{"x":1298.1101,"y":1057.1646},"radius":34.927006,"depth":7061,"water":0,"is_shaded":false,"larvae":[],"is_filled":true},{"at":{"x":1085.1382,"y":884.99615},"radius":34.716698,"depth":6067,"water":0,"is_shaded":false,"larvae":[],"is_filled":true},{"at":{"x":312.2191,"y":51.412846},"radius":34.5075,"depth":3641,"water":0,"is_shaded":false,"larvae":[],"is_filled":true},{"at":{"x":551.29254,"y":63.062878},"radius":34.299423,"depth":4525,"water":0,"is_shaded":false,"larvae":[],"is_filled":true},{"at":{"x":1413.3604,"y":767.9367},"radius":34.09246,"depth":6413,"water":0,"is_shaded":false,"larvae":[],"is_filled":true},{"at":{"x":881.66296,"y":927.61646},"radius":33.886612,"depth":4293,"water":0,"is_shaded":false,"larvae":[],"is_filled":true},{"at":{"x":90.65829,"y":543.6557},"radius":33.681877,"depth":4586,"water":0,"is_shaded":false,"larvae":[],"is_filled":true},{"at":{"x":694.25696,"y":714.8754},"radius":33.478264,"depth":3931,"water":0,"is_shaded":false,"larvae":[],"is_filled":true},{"at":{"x":1090.1304,"y":542.609},"radius":33.275764,"depth":3662,"water":0,"is_shaded":false,"larvae":[],"is_filled":true},{"at":{"x":136.35686,"y":1072.0618},"radius":33.07438,"depth":4129,"water":0,"is_shaded":false,"larvae":[],"is_filled":true},{"at":{"x":272.0728,"y":740.7038},"radius":32.87411,"depth":5308,"water":0,"is_shaded":false,"larvae":[],"is_filled":true},{"at":{"x":1374.9093,"y":510.43048},"radius":32.674957,"depth":3807,"water":0,"is_shaded":false,"larvae":[],"is_filled":true},{"at":{"x":753.9937,"y":92.71923},"radius":32.47692,"depth":6335,"water":0,"is_shaded":false,"larvae":[],"is_filled":true},{"at":{"x":1748.6571,"y":704.77},"radius":32.28,"depth":7065,"water":6729,"is_shaded":false,"larvae":[],"is_filled":false},{"at":{"x":430.718,"y":433.87747},"radius":32.084194,"depth":5325,"water":0,"is_shaded":false,"larvae":[],"is_filled":true},{"at":{"x":526.9706,"y":234.67491},"radius":31.889505,"depth":6999,"water":0,"is_shaded":false,"larvae":[],"is_filled":true},{"at":{"x":1153.2511,"y":983.71826},"radius":31.695929,"depth":6626,"water":0,"is_shaded":false,"larvae":[],"is_filled":true},{"at":{"x":223.02362,"y":638.5819},"radius":31.50347,"depth":6403,"water":0,"is_shaded":false,"larvae":[],"is_filled":true},{"at":{"x":278.37808,"y":205.8187},"radius":31.312128,"depth":5745,"water":0,"is_shaded":false,"larvae":[],"is_filled":true},{"at":{"x":152.1586,"y":347.76437},"radius":31.1219,"depth":7016,"water":0,"is_shaded":false,"larvae":[],"is_filled":true},{"at":{"x":408.3893,"y":115.77322},"radius":30.932789,"depth":3822,"water":0,"is_shaded":false,"larvae":[],"is_filled":true},{"at":{"x":644.65436,"y":62.450565},"radius":30.744793,"depth":5527,"water":0,"is_shaded":false,"larvae":[],"is_filled":true},{"at":{"x":726.3447,"y":583.13525},"radius":30.557915,"depth":4389,"water":0,"is_shaded":false,"larvae":[],"is_filled":true},{"at":{"x":1176.1298,"y":243.83072},"radius":30.37215,"depth":5046,"water":0,"is_shaded":false,"larvae":[],"is_filled":true},{"at":{"x":624.31964,"y":1005.8491},"radius":30.1875,"depth":3438,"water":0,"is_shaded":false,"larvae":[],"is_filled":true},{"at":{"x":111.31478,"y":696.6206},"radius":30.003967,"depth":4403,"water":0,"is_shaded":false,"larvae":[],"is_filled":true},{"at":{"x":1199.9417,"y":540.54535},"radius":29.82155,"depth":4202,"water":0,"is_shaded":false,"larvae":[],"is_filled":true},{"at":{"x":506.65152,"y":329.83395},"radius":29.64025,"depth":6283,"water":0,"is_shaded":false,"larvae":[],"is_filled":true},{"at":{"x":927.8513,"y":1033.4498},"radius":29.460062,"depth":5007,"water":0,"is_shaded":false,"larvae":[],"is_filled":true},{"at":{"x":838.4896,"y":634.3709},"radius":29.280993,"depth":5626,"water":0,"is_shaded":false,"larvae":[],"is_filled":true},{"at":{"x":1357.165,"y":612.62476},"radius":29.103039,"depth":5683,"water":0,"is_shaded":false,"larvae":[],"is_filled":true},{"at":{"x":458.5013,"y":775.0055},"radius":28.926199,"depth":5551,"water":0,"is_shaded":false,"larvae":[],"is_filled":true},{"at":{"x":1094.6733,"y":43.659065},"radius":28.750477,"depth":6377,"water":0,"is_shaded":false,"larvae":[],"is_filled":true},{"at":{"x":1457.343,"y":439.758},"radius":28.57587,"depth":6190,"water":0,"is_shaded":false,"larvae":[],"is_filled":true},{"at":{"x":1759.895,"y":120.78011},"radius":28.402378,"depth":6340,"water":0,"is_shaded":false,"larvae":[],"is_filled":true},{"at":{"x":667.1087,"y":475.434},"radius":28.23,"depth":2974,"water":2638,"is_shaded":false,"larvae":[],"is_filled":false},{"at":{"x":501.36115,"y":485.13892},"radius":28.058739,"depth":5371,"water":0,"is_shaded":false,"larvae":[],"is_filled":true},{"at":{"x":1633.1011,"y":583.5478},"radius":27.888596,"depth":4714,"water":0,"is_shaded":false,"larvae":[],"is_filled":true},{"at":{"x":1567.2546,"y":203.14392},"radius":27.719566,"depth":5338,"water":0,"is_shaded":false,"larvae":[],"is_filled":true},{"at":{"x":412.25275,"y":232.05916},"radius":27.551653,"depth":3724,"water":0,"is_shaded":false,"larvae":[],"is_filled":true},{"at":{"x":1789.4049,"y":246.04227},"radius":27.384857,"depth":3671,"water":0,"is_shaded":false,"larvae":[],"is_filled":true},{"at":{"x":807.76575,"y":793.90894},"radius":27.219173,"depth":4162,"water":0,"is_shaded":false,"larvae":[],"is_filled":true},{"at":{"x":1166.6715,"y":615.73376},"radius":27.054607,"depth":5671,"water":0,"is_shaded":false,"larvae":[],"is_filled":true},{"at":{"x":1034.1595,"y":802.3565},"radius":26.891155,"depth":6181,"water":0,"is_shaded":false,"larvae":[],"is_filled":true},{"at":{"x":1439.7561,"y":681.683},"radius":26.72882,"depth":3002,"water":0,"is_shaded":false,"larvae":[],"is_filled":true},{"at":{"x":1645.0844,"y":1005.6668},"radius":26.567602,"depth":6018,"water":0,"is_shaded":false,"larvae":[],"is_filled":true},{"at":{"x":1165.9598,"y":1092.0457},"radius":26.407497,"depth":4380,"water":0,"is_shaded":false,"larvae":[],"is_filled":true},{"at":{"x":878.60034,"y":231.88087},"radius":26.248512,"depth":5764,"water":0,"is_shaded":false,"larvae":[],"is_filled":true},{"at":{"x":507.44302,"y":136.70093},"radius":26.090641,"depth":2829,"water":0,"is_shaded":false,"larvae":[],"is_filled":true},{"at":{"x":1414.2397,"y":859.75433},"radius":25.933884,"depth":3114,"water":0,"is_shaded":false,"larvae":[],"is_filled":true},{"at":{"x":945.1649,"y":742.05994},"radius":25.778244,"depth":6418,"water":0,"is_shaded":false,"larvae":[],"is_filled":true},{"at":{"x":1665.3,"y":42.088142},"radius":25.623718,"depth":5004,"water":0,"is_shaded":false,"larvae":[],"is_filled":true},{"at":{"x":1584.9255,"y":78.0168},"radius":25.47031,"depth":3608,"water":0,"is_shaded":false,"larvae":[],"is_filled":true},{"at":{"x":1003.6941,"y":125.9762},"radius":25.318016,"depth":4862,"water":0,"is_shaded":false,"larvae":[],"is_filled":true},{"at":{"x":937.41534,"y":384.38892},"radius":25.16684,"depth":2743,"water":0,"is_shaded":false,"larvae":[],"is_filled":true},{"at":{"x":227.37762,"y":980.9844},"radius":25.016777,"depth":3581,"water":0,"is_shaded":false,"larvae":[],"is_filled":true},{"at":{"x":155.09958,"y":55.44626},"radius":24.867832,"depth":3185,"water":0,"is_shaded":false,"larvae":[],"is_filled":true},{"at":{"x":208.60376,"y":909.43066},"radius":24.720001,"depth":3632,"water":3296,"is_shaded":false,"larvae":[],"is_filled":false},{"at":{"x":351.5229,"y":1040.995},"radius":24.573286,"depth":5876,"water":0,"is_shaded":false,"larvae":[],"is_filled":true},{"at":{"x":316.53702,"y":665.82495},"radius":24.427689,"depth":4137,"water":0,"is_shaded":false,"larvae":[],"is_filled":true},{"at":{"x":604.5096,"y":397.1029},"radius":24.283203,"depth":3503,"water":0,"is_shaded":false,"larvae":[],"is_filled":true},{"at":{"x":1731.4268,"y":197.67839},"radius":24.139835,"depth":4684,"water":0,"is_shaded":false,"larvae":[],"is_filled":true},{"at":{"x":1062.972,"y":446.65338},"radius":23.997581,"depth":4700,"water":0,"is_shaded":false,"larvae":[],"is_filled":true},{"at":{"x":1619.4418,"y":1113.8407},"radius":23.856445,"depth":4495,"water":0,"is_shaded":false,"larvae":[],"is_filled":true},{"at":{"x":323.0432,"y":911.0129},"radius":23.716425,"depth":5327,"water":0,"is_shaded":false,"larvae":[],"is_filled":true},{"at":{"x":1528.3086,"y":881.58655},"radius":23.577522,"depth":6446,"water":0,"is_shaded":false,"larvae":[],"is_filled":true},{"at":{"x":1525.4858,"y":675.5926},"radius":23.439732,"depth":2778,"water":0,"is_shaded":false,"larvae":[],"is_filled":true},{"at":{"x":526.3129,"y":654.40564},"radius":23.303059,"depth":5705,"water":0,"is_shaded":false,"larvae":[],"is_filled":true},{"at":{"x":1358.8281,"y":160.597},"radius":23.1675,"depth":3695,"water":0,"is_shaded":false,"larvae":[],"is_filled":true},{"at":{"x":848.19464,"y":1067.8441},"radius":23.033056,"depth":6229,"water":0,"is_shaded":false,"larvae":[],"is_filled":true},{"at":{"x":540.49036,"y":1007.7907},"radius":22.89973,"depth":4122,"water":0,"is_shaded":false,"larvae":[],"is_filled":true},{"at":{"x":227.0519,"y":1084.4269},"radius":22.767519,"depth":6559,"water":0,"is_shaded":false,"larvae":[],"is_filled":true},{"at":{"x":645.1377,"y":171.5082},"radius":22.636425,"depth":4820,"water":0,"is_shaded":false,"larvae":[],"is_filled":true},{"at":{"x":1318.727,"y":870.09106},"radius":22.506447,"depth":5002,"water":0,"is_shaded":false,"larvae":[],"is_filled":true},{"at":{"x":540.5805,"y":768.325},"radius":22.377583,"depth":5214,"water":0,"is_shaded":false,"larvae":[],"is_filled":true},{"at":{"x":1507.8872,"y":815.69073},"radius":22.249834,"depth":4385,"water":0,"is_shaded":false,"larvae":[],"is_filled":true},{"at":{"x":1706.7917,"y":440.47552},"radius":22.123201,"depth":4460,"water":0,"is_shaded":false,"larvae":[],"is_filled":true},{"at":{"x":1174.5142,"y":884.1501},"radius":21.997684,"depth":3725,"water":0,"is_shaded":false,"larvae":[],"is_filled":true},{"at":{"x":943.6385,"y":201.1128},"radius":21.873285,"depth":3661,"water":0,"is_shaded":false,"larvae":[],"is_filled":true},{"at":{"x":1266.2567,"y":639.3619},"radius":21.75,"depth":2349,"water":2013,"is_shaded":false,"larvae":[],"is_filled":false},{"at":{"x":1630.9772,"y":137.0593},"radius":21.62783,"depth":5041,"water":0,"is_shaded":false,"larvae":[],"is_filled":true},{"at":{"x":1105.7877,"y":671.8403},"radius":21.506777,"depth":5564,"water":0,"is_shaded":false,"larvae":[],"is_filled":true},{"at":{"x":1016.746,"y":385.66495},"radius":21.386839,"depth":5420,"water":0,"is_shaded":false,"larvae":[],"is_filled":true},{"at":{"x":183.06387,"y":764.34924},"radius":21.268017,"depth":5046,"water":0,"is_shaded":false,"larvae":[],"is_filled":true},{"at":{"x":1433.5696,"y":943.3124},"radius":21.15031,"depth":5651,"water":0,"is_shaded":false,"larvae":[],"is_filled":true},{"at":{"x":1769.0776,"y":530.83496},"radius":21.03372,"depth":4380,"water":0,"is_shaded":false,"larvae":[],"is_filled":true},{"at":{"x":705.6899,"y":197.88506},"radius":20.918243,"depth":4224,"water":0,"is_shaded":false,"larvae":[],"is_filled":true},{"at":{"x":884.1222,"y":806.9318},"radius":20.803883,"depth":4974,"water":0,"is_shaded":false,"larvae":[],"is_filled":true},{"at":{"x":155.27911,"y":471.27774},"radius":20.69064,"depth":5777,"water":0,"is_shaded":false,"larvae":[],"is_filled":true},{"at":{"x":307.48267,"y":583.8838},"radius":20.578512,"depth":2789,"water":0,"is_shaded":false,"larvae":[],"is_filled":true},{"at":{"x":964.9315,"y":829.422},"radius":20.467499,"depth":5672,"water":0,"is_shaded":false,"larvae":[],"is_filled":true},{"at":{"x":304.3888,"y":1103.0228},"radius":20.357603,"depth":5390,"water":0,"is_shaded":false,"larvae":[],"is_filled":true},{"at":{"x":1030.2,"y":713.472},"radius":20.248821,"depth":4998,"water":0,"is_shaded":false,"larvae":[],"is_filled":true},{"at":{"x":100.62807,"y":240.73508},"radius":20.141157,"depth":3293,"water":0,"is_shaded":false,"larvae":[],"is_filled":true},{"at":{"x":431.31668,"y":904.7378},"radius":20.034607,"depth":3011,"water":0,"is_shaded":false,"larvae":[],"is_filled":true},{"at":{"x":471.14307,"y":956.43304},"radius":19.929174,"depth":3079,"water":0,"is_shaded":false,"larvae":[],"is_filled":true},{"at":{"x":601.3605,"y":592.21173},"radius":19.824856,"depth":2329,"water":0,"is_shaded":false,"larvae":[],"is_filled":true},{"at":{"x":1430.8733,"y":62.08186},"radius":19.721653,"depth":2135,"water":0,"is_shaded":false,"larvae":[],"is_filled":true},{"at":{"x":1352.1497,"y":685.7103},"radius":19.619566,"depth":5290,"water":0,"is_shaded":false,"larvae":[],"is_filled":true},{"at":{"x":1188.188,"y":701.67523},"radius":19.518597,"depth":5000,"water":0,"is_shaded":false,"larvae":[],"is_filled":true},{"at":{"x":373.47495,"y":811.6787},"radius":19.41874,"depth":5676,"water":0,"is_shaded":false,"larvae":[],"is_filled":true},{"at":{"x":631.8821,"y":920.35535},"radius":19.32,"depth":3327,"water":2991,"is_shaded":false,"larvae":[],"is_filled":false},{"at":{"x":1778.7737,"y":439.0968},"radius":19.222376,"depth":4823,"water":0,"is_shaded":false,"larvae":[],"is_filled":true},{"at":{"x":570.79834,"y":491.04684},"radius":19.125868,"depth":4776,"water":0,"is_shaded":false,"larvae":[],"is_filled":true},{"at":{"x":1781.261,"y":632.8607},"radius":19.030476,"depth":2311,"water":0,"is_shaded":false,"larvae":[],"is_filled":true},{"at":{"x":64.72249,"y":333.00882},"radius":18.9362,"depth":2342,"water":0,"is_shaded":false,"larvae":[],"is_filled":true},{"at":{"x":1529.5958,"y":310.47104},"radius":18.843037,"depth":6152,"water":0,"is_shaded":false,"larvae":[],"is_filled":true},{"at":{"x":467.0911,"y":38.265438},"radius":18.750992,"depth":2627,"water":0,"is_shaded":false,"larvae":[],"is_filled":true},{"at":{"x":1740.3289,"y":331.36942},"radius":18.660063,"depth":2286,"water":0,"is_shaded":false,"larvae":[],"is_filled":true},{"at":{"x":1279.1106,"y":707.0943},"radius":18.570248,"depth":2960,"water":0,"is_shaded":false,"larvae":[],"is_filled":true},{"at":{"x":442.7824,"y":554.8994},"radius":18.48155,"depth":3119,"water":0,"is_shaded":false,"larvae":[],"is_filled":true},{"at":{"x":219.41309,"y":415.89508},"radius":18.393967,"depth":3441,"water":0,"is_shaded":false,"larvae":[],"is_filled":true},{"at":{"x":1280.3628,"y":548.5467},"radius":18.3075,"depth":5422,"water":0,"is_shaded":false,"larvae":[],"is_filled":true},{"at":{"x":1332.8586,"y":245.38959},"radius":18.222149,"depth":5275,"water":0,"is_shaded":false,"larvae":[],"is_filled":true},{"at":{"x":315.96725,"y":273.82068},"radius":18.137913,"depth":3979,"water":0,"is_shaded":false,"larvae":[],"is_filled":true},{"at":{"x":103.447754,"y":794.08765},"radius":18.054792,"depth":4585,"water":0,"is_shaded":false,"larvae":[],"is_filled":true},{"at":{"x":1092.1812,"y":382.65964},"radius":17.97279,"depth":3695,"water":0,"is_shaded":false,"larvae":[],"is_filled":true},{"at":{"x":1378.1471,"y":359.5764},"radius":17.891901,"depth":5131,"water":0,"is_shaded":false,"larvae":[],"is_filled":true},{"at":{"x":1485.8745,"y":368.129},"radius":17.812128,"depth":3047,"water":0,"is_shaded":false,"larvae":[],"is_filled":true},{"at":{"x":196.54297,"y":235.82408},"radius":17.73347,"depth":4564,"water":0,"is_shaded":false,"larvae":[],"is_filled":true},{"at":{"x":993.67255,"y":898.88947},"radius":17.65593,"depth":4183,"water":0,"is_shaded":false,"larvae":[],"is_filled":true},{"at":{"x":1284.9349,"y":925.37225},"radius":17.579504,"depth":3667,"water":0,"is_shaded":false,"larvae":[],"is_filled":true},{"at":{"x":1025.379,"y":504.43375},"radius":17.504194,"depth":2284,"water":0,"is_shaded":false,"larvae":[],"is_filled":true},{"at":{"x":1200.3691,"y":317.69492},"radius":17.43,"depth":3366,"water":3030,"is_shaded":false,"larvae":[],"is_filled":false},{"at":{"x":865.37354,"y":716.01196},"radius":17.356922,"depth":2098,"water":0,"is_shaded":false,"larvae":[],"is_filled":true},{"at":{"x":599.9015,"y":328.02545},"radius":17.28496,"depth":5847,"water":0,"is_shaded":false,"larvae":[],"is_filled":true},{"at":{"x":656.8687,"y":544.99365},"radius":17.214111,"depth":4022,"water":0,"is_shaded":false,"larvae":[],"is_filled":true},{"at":{"x":1588.1722,"y":1056.3591},"radius":17.14438,"depth":4938,"water":0,"is_shaded":false,"larvae":[],"is_filled":true},{"at":{"x":613.41895,"y":227.05768},"radius":17.075764,"depth":5652,"water":0,"is_shaded":false,"larvae":[],"is_filled":true},{"at":{"x":246.51723,"y":288.90936},"radius":17.008265,"depth":4515,"water":0,"is_shaded":false,"larvae":[],"is_filled":true},{"at":{"x":846.10724,"y":993.2541},"radius":16.94188,"depth":1958,"water":0,"is_shaded":false,"larvae":[],"is_filled":true},{"at":{"x":1668.0437,"y":1074.1461},"radius":16.876612,"depth":3853,"water":0,"is_shaded":false,"larvae":[],"is_filled":true},{"at":{"x":1705.4744,"y":1117.6791},"radius":16.812458,"depth":5230,"water":0,"is_shaded":false,"larvae":[],"is_filled":true},{"at":{"x":867.3427,"y":571.48566},"radius":16.749422,"depth":2055,"water":0,"is_shaded":false,"larvae":[],"is_filled":true},{"at":{"x":1747.5553,"y":923.6672},"radius":16.6875,"depth":4969,"water":0,"is_shaded":false,"larvae":[],"is_filled":true},{"at":{"x":50.647438,"y":661.8614},"radius":16.626694,"depth":3233,"water":0,"is_shaded":false,"larvae":[],"is_filled":true},{"at":{"x":109.81183,"y":987.9049},"radius":16.567005,"depth":1998,"water":0,"is_shaded":false,"larvae":[],"is_filled":true},{"at":{"x":808.2656,"y":181.41847},"radius":16.50843,"depth":4004,"water":0,"is_shaded":false,"larvae":[],"is_filled":true},{"at":{"x":1266.7926,"y":307.46677},"radius":16.450972,"depth":2292,"water":0,"is_shaded":false,"larvae":[],"is_filled":true},{"at":{"x":363.7471,"y":1116.0051},"radius":16.394629,"depth":2584,"water":0,"is_shaded":false,"larvae":[],"is_filled":true},{"at":{"x":66.90376,"y":1108.0405},"radius":16.339401,"depth":4698,"water":0,"is_shaded":false,"larvae":[],"is_filled":true},{"at":{"x":1667.4689,"y":192.82175},"radius":16.28529,"depth":3069,"water":0,"is_shaded":false,"larvae":[],"is_filled":true},{"at":{"x":63.339733,"y":52.1519},"radius":16.232292,"depth":3811,"water":0,"is_shaded":false,"larvae":[],"is_filled":true},{"at":{"x":648.11475,"y":1123.316},"radius":16.180412,"depth":4729,"water":0,"is_shaded":false,"larvae":[],"is_filled":true},{"at":{"x":1401.9011,"y":995.85065},"radius":16.129648,"depth":1878,"water":0,"is_shaded":false,"larvae":[],"is_filled":true},{"at":{"x":545.96735,"y":947.7947},"radius":16.08,"depth":5225,"water":4889,"is_shaded":false,"larvae":[],"is_filled":false},{"at":{"x":713.9005,"y":1099.914},"radius":16.031467,"depth":5659,"water":0,"is_shaded":false,"larvae":[],"is_filled":true},{"at":{"x":1710.2163,"y":503.3608},"radius":15.98405,"depth":3153,"water":0,"is_shaded":false,"larvae":[],"is_filled":true},{"at":{"x":240.86153,"y":81.367294},"radius":15.937748,"depth":4307,"water":0,"is_shaded":false,"larvae":[],"is_filled":true},{"at":{"x":770.0876,"y":718.05206},"radius":15.892562,"depth":2963,"water":0,"is_shaded":false,"larvae":[],"is_filled":true},{"at":{"x":230.79666,"y":838.3591},"radius":15.848492,"depth":4559,"water":0,"is_shaded":false,"larvae":[],"is_filled":true},{"at":{"x":1451.6201,"y":321.68808},"radius":15.805537,"depth":2297,"water":0,"is_shaded":false,"larvae":[],"is_filled":true},{"at":{"x":1638.2384,"y":468.14398},"radius":15.763699,"depth":2616,"water":0,"is_shaded":false,"larvae":[],"is_filled":true},{"at":{"x":390.43503,"y":583.25024},"radius":15.722976,"depth":3106,"water":0,"is_shaded":false,"larvae":[],"is_filled":true},{"at":{"x":175.64552,"y":560.13153},"radius":15.683368,"depth":2310,"water":0,"is_shaded":false,"larvae":[],"is_filled":true},{"at":{"x":936.8752,"y":1102.4963},"radius":15.644876,"depth":3687,"water":0,"is_shaded":false,"larvae":[],"is_filled":true},{"at":{"x":1429.3044,"y":600.98834},"radius":15.6075,"depth":5136,"water":0,"is_shaded":false,"larvae":[],"is_filled":true},{"at":{"x":581.5946,"y":685.1063},"radius":15.571239,"depth":2991,"water":0,"is_shaded":false,"larvae":[],"is_filled":true},{"at":{"x":292.07138,"y":123.98269},"radius":15.536095,"depth":2448,"water":0,"is_shaded":false,"larvae":[],"is_filled":true},{"at":{"x":1321.0189,"y":333.79202},"radius":15.502066,"depth":3134,"water":0,"is_shaded":false,"larvae":[],"is_filled":true},{"at":{"x":1481.3627,"y":89.35481},"radius":15.469152,"depth":2719,"water":0,"is_shaded":false,"larvae":[],"is_filled":true},{"at":{"x":1743.8218,"y":866.2946},"radius":15.437355,"depth":3597,"water":0,"is_shaded":false,"larvae":[],"is_filled":true},{"at":{"x":933.1286,"y":313.1892},"radius":15.406673,"depth":5166,"water":0,"is_shaded":false,"larvae":[],"is_filled":true},{"at":{"x":1714.7269,"y":813.3123},"radius":15.377108,"depth":3117,"water":0,"is_shaded":false,"larvae":[],"is_filled":true},{"at":{"x":67.01552,"y":612.0919},"radius":15.348657,"depth":2864,"water":0,"is_shaded":false,"larvae":[],"is_filled":true},{"at":{"x":1049.9171,"y":630.05475},"radius":15.321322,"depth":2279,"water":0,"is_shaded":false,"larvae":[],"is_filled":true},{"at":{"x":983.9841,"y":667.38885},"radius":15.295103,"depth":3791,"water":0,"is_shaded":false,"larvae":[],"is_filled":true},{"at":{"x":1814.817,"y":918.3511},"radius":15.27,"depth":3359,"water":3023,"is_shaded":false,"larvae":[],"is_filled":false},{"at":{"x":314.49075,"y":970.4909},"radius":15.246013,"depth":4710,"water":0,"is_shaded":false,"larvae":[],"is_filled":true},{"at":{"x":1674.7971,"y":707.65857},"radius":15.223141,"depth":5008,"water":0,"is_shaded":false,"larvae":[],"is_filled":true},{"at":{"x":1231.3195,"y":921.16846},"radius":15.201385,"depth":2404,"water":0,"is_shaded":false,"larvae":[],"is_filled":true},{"at":{"x":652.2618,"y":1071.3177},"radius":15.180744,"depth":5269,"water":0,"is_shaded":false,"larvae":[],"is_filled":true},{"at":{"x":1302.3445,"y":187.9697},"radius":15.161219,"depth":4197,"water":0,"is_shaded":false,"larvae":[],"is_filled":true},{"at":{"x":1078.2618,"y":175.26955},"radius":15.14281,"depth":1783,"water":0,"is_shaded":false,"larvae":[],"is_filled":true},{"at":{"x":338.7037,"y":468.41644},"radius":15.125517,"depth":4634,"water":0,"is_shaded":false,"larvae":[],"is_filled":true},{"at":{"x":38.84536,"y":387.84717},"radius":15.109339,"depth":3311,"water":0,"is_shaded":false,"larvae":[],"is_filled":true},{"at":{"x":668.04956,"y":787.3195},"radius":15.094276,"depth":5471,"water":0,"is_shaded":false,"larvae":[],"is_filled":true},{"at":{"x":1397.9175,"y":238.1379},"radius":15.080331,"depth":3009,"water":0,"is_shaded":false,"larvae":[],"is_filled":true},{"at":{"x":29.836855,"y":264.4962},"radius":15.0675,"depth":2673,"water":0,"is_shaded":false,"larvae":[],"is_filled":true},{"at":{"x":344.2561,"y":162.93248},"radius":15.055785,"depth":5782,"water":0,"is_shaded":false,"larvae":[],"is_filled":true},{"at":{"x":270.9026,"y":1036.3018},"radius":15.045186,"depth":4135,"water":0,"is_shaded":false,"larvae":[],"is_filled":true},{"at":{"x":575.6693,"y":1057.18},"radius":15.035703,"depth":4113,"water":0,"is_shaded":false,"larvae":[],"is_filled":true},{"at":{"x":1710.6415,"y":637.62946},"radius":15.027335,"depth":4539,"water":0,"is_shaded":false,"larvae":[],"is_filled":true},{"at":{"x":1248.7902,"y":220.81744},"radius":15.020082,"depth":2445,"water":0,"is_shaded":false,"larvae":[],"is_filled":true},{"at":{"x":491.3986,"y":842.8192},"radius":15.013947,"depth":3372,"water":0,"is_shaded":false,"larvae":[],"is_filled":true},{"at":{"x":801.0579,"y":568.056},"radius":15.008925,"depth":5354,"water":0,"is_shaded":false,"larvae":[],"is_filled":true},{"at":{"x":33.84034,"y":484.88297},"radius":15.005021,"depth":5876,"water":0,"is_shaded":false,"larvae":[],"is_filled":true},{"at":{"x":863.72253,"y":37.577927},"radius":15.002232,"depth":4873,"water":0,"is_shaded":false,"larvae":[],"is_filled":true},{"at":{"x":1526.3154,"y":44.78787},"radius":15.000558,"depth":3402,"water":0,"is_shaded":false,"larvae":[],"is_filled":true}],"nursery":{"ledger":{"mothers":[[0,{"name":"Alba","family":"wary","carried":47,"eggs":{"unlaid":47,"developing":0,"eaten":0,"dried":0,"starved":0,"grown":0},"finds":[{"puddle":44,"larvae":0,"tadpoles":20,"room":102,"dry_risk":0},{"puddle":198,"larvae":0,"tadpoles":20,"room":22,"dry_risk":40}],"nests":[],"found_gone":[]}],[1,{"name":"Bruma","family":"wary","carried":54,"eggs":{"unlaid":54,"developing":0,"eaten":0,"dried":0,"starved":0,"grown":0},"finds":[{"puddle":198,"larvae":0,"tadpoles":20,"room":22,"dry_risk":44}],"nests":[],"found_gone":[]}],[2,{"name":"Cala","family":"wary","carried":54,"eggs":{"unlaid":54,"developing":0,"eaten":0,"dried":0,"starved":0,"grown":0},"finds":[{"puddle":154,"larvae":0,"tadpoles":72,"room":29,"dry_risk":40},{"puddle":22,"larvae":0,"tadpoles":314,"room":130,"dry_risk":16}],"nests":[],"found_gone":[]}],[3,{"name":"Dalia","family":"wary","carried":56,"eggs":{"unlaid":0,"developing":56,"eaten":0,"dried":0,"starved":0,"grown":0},"finds":[{"puddle":176,"larvae":0,"tadpoles":0,"room":25,"dry_risk":0},{"puddle":132,"larvae":0,"tadpoles":91,"room":36,"dry_risk":27},{"puddle":88,"larvae":0,"tadpoles":73,"room":58,"dry_risk":33}],"nests":[{"puddle":176,"laid":32,"developing":32,"grown":0},{"puddle":132,"laid":24,"developing":24,"grown":0}],"found_gone":[]}],[4,{"name":"Elma","family":"wary","carried":48,"eggs":{"unlaid":0,"developing":48,"eaten":0,"dried":0,"starved":0,"grown":0},"finds":[{"puddle":0,"larvae":0,"tadpoles":0,"room":175,"dry_risk":0},{"puddle":154,"larvae":0,"tadpoles":0,"room":29,"dry_risk":27},{"puddle":22,"larvae":0,"tadpoles":0,"room":132,"dry_risk":6}],"nests":[{"puddle":0,"laid":48,"developing":48,"grown":0}],"found_gone":[]}],[5,{"name":"Flora","family":"wary","carried":63,"eggs":{"unlaid":63,"developing":0,"eaten":0,"dried":0,"starved":0,"grown":0},"finds":[{"puddle":132,"larvae":0,"tadpoles":91,"room":36,"dry_risk":30},{"puddle":176,"larvae":0,"tadpoles":30,"room":25,"dry_risk":0},{"puddle":88,"larvae":0,"tadpoles":73,"room":58,"dry_risk":37}],"nests":[],"found_gone":[]}],[6,{"name":"Gala","family":"wary","carried":56,"eggs":{"unlaid":0,"developing":56,"eaten":0,"dried":0,"starved":0,"grown":0},"finds":[{"puddle":154,"larvae":0,"tadpoles":20,"room":29,"dry_risk":30},{"puddle":22,"larvae":0,"tadpoles":20,"room":132,"dry_risk":6},{"puddle":110,"larvae":0,"tadpoles":106,"room":44,"dry_risk":88}],"nests":[{"puddle":22,"laid":56,"developing":56,"grown":0}],"found_gone":[]}],[7,{"name":"Hiedra","family":"wary","carried":46,"eggs":{"unlaid":46,"developing":0,"eaten":0,"dried":0,"starved":0,"grown":0},"finds":[{"puddle":132,"larvae":0,"tadpoles":91,"room":35,"dry_risk":40},{"puddle":176,"larvae":0,"tadpoles":116,"room":25,"dry_risk":0}],"nests":[],"found_gone":[]}],[8,{"name":"Iris","family":"wary","carried":49,"eggs":{"unlaid":0,"developing":49,"eaten":0,"dried":0,"starved":0,"grown":0},"finds":[{"puddle":176,"larvae":0,"tadpoles":0,"room":25,"dry_risk":0},{"puddle":132,"larvae":0,"tadpoles":0,"room":36,"dry_risk":16},{"puddle":88,"larvae":0,"tadpoles":0,"room":59,"dry_risk":23}],"nests":[{"puddle":176,"laid":32,"developing":32,"grown":0},{"puddle":132,"laid":17,"developing":17,"grown":0}],"found_gone":[]}],[9,{"name":"Jara","family":"wary","carried":58,"eggs":{"unlaid":58,"developing":0,"eaten":0,"dried":0,"starved":0,"grown":0},"finds":[{"puddle":176,"larvae":0,"tadpoles":84,"room":25,"dry_risk":0},{"puddle":132,"larvae":0,"tadpoles":135,"room":35,"dry_risk":44}],"nests":[],"found_gone":[]}],[10,{"name":"Kira","family":"wary","carried":55,"eggs":{"unlaid":55,"developing":0,"eaten":0,"dried":0,"starved":0,"grown":0},"finds":[{"puddle":88,"larvae":0,"tadpoles":0,"room":59,"dry_risk":23},{"puddle":132,"larvae":0,"tadpoles":91,"room":35,"dry_risk":40},{"puddle":176,"larvae":0,"tadpoles":84,"room":25,"dry_risk":0}],"nests":[],"found_gone":[]}],[11,{"name":"Luna","family":"wary","carried":60,"eggs":{"unlaid":28,"developing":32,"eaten":0,"dried":0,"starved":0,"grown":0},"finds":[{"puddle":176,"larvae":0,"tadpoles":0,"room":25,"dry_risk":0},{"puddle":132,"larvae":0,"tadpoles":91,"room":36,"dry_risk":27},{"puddle":88,"larvae":0,"tadpoles":73,"room":58,"dry_risk":30}],"nests":[{"puddle":176,"laid":32,"developing":32,"grown":0}],"found_gone":[]}],[60,{"name":"Malva","family":"loner","carried":50,"eggs":{"unlaid":50,"developing":0,"eaten":0,"dried":0,"starved":0,"grown":0},"finds":[{"puddle":176,"larvae":0,"tadpoles":30,"room":25,"dry_risk":0},{"puddle":132,"larvae":0,"tadpoles":91,"room":35,"dry_risk":37},{"puddle":66,"larvae":0,"tadpoles":283,"room":74,"dry_risk":54}],"nests":[],"found_gone":[]}],[61,{"name":"Nube","family":"loner","carried":63,"eggs":{"unlaid":63,"developing":0,"eaten":0,"dried":0,"starved":0,"grown":0},"finds":[{"puddle":0,"larvae":0,"tadpoles":249,"room":173,"dry_risk":0},{"puddle":22,"larvae":0,"tadpoles":435,"room":130,"dry_risk":20}],"nests":[],"found_gone":[]}],[62,{"name":"Oliva","family":"loner","carried":59,"eggs":{"unlaid":59,"developing":0,"eaten":0,"dried":0,"starved":0,"grown":0},"finds":[{"puddle":66,"larvae":0,"tadpoles":156,"room":74,"dry_risk":50}],"nests":[],"found_gone":[]}],[63,{"name":"Perla","family":"loner","carried":56,"eggs":{"unlaid":56,"developing":0,"eaten":0,"dried":0,"starved":0,"grown":0},"finds":[{"puddle":88,"larvae":0,"tadpoles":0,"room":59,"dry_risk":23},{"puddle":176,"larvae":0,"tadpoles":84,"room":25,"dry_risk":0},{"puddle":132,"larvae":0,"tadpoles":108,"room":35,"dry_risk":44}],"nests":[],"found_gone":[]}],[64,{"name":"Quina","family":"loner","carried":62,"eggs":{"unlaid":62,"developing":0,"eaten":0,"dried":0,"starved":0,"grown":0},"finds":[{"puddle":132,"larvae":0,"tadpoles":91,"room":35,"dry_risk":40},{"puddle":176,"larvae":0,"tadpoles":116,"room":25,"dry_risk":0}],"nests":[],"found_gone":[]}],[65,{"name":"Rosa","family":"loner","carried":57,"eggs":{"unlaid":0,"developing":57,"eaten":0,"dried":0,"starved":0,"grown":0},"finds":[{"puddle":66,"larvae":0,"tadpoles":83,"room":76,"dry_risk":40},{"puddle":132,"larvae":0,"tadpoles":135,"room":35,"dry_risk":47},{"puddle":176,"larvae":0,"tadpoles":370,"room":24,"dry_risk":0}],"nests":[{"puddle":176,"laid":57,"developing":57,"grown":0}],"found_gone":[]}],[66,{"name":"Selva","family":"loner","carried":49,"eggs":{"unlaid":0,"developing":49,"eaten":0,"dried":0,"starved":0,"grown":0},"finds":[{"puddle":132,"larvae":0,"tadpoles":0,"room":36,"dry_risk":20},{"puddle":176,"larvae":0,"tadpoles":0,"room":25,"dry_risk":0},{"puddle":88,"larvae":0,"tadpoles":73,"room":59,"dry_risk":27}],"nests":[{"puddle":176,"laid":22,"developing":22,"grown":0},{"puddle":132,"laid":27,"developing":27,"grown":0}],"found_gone":[]}],[67,{"name":"Tila","family":"loner","carried":57,"eggs":{"unlaid":0,"developing":57,"eaten":0,"dried":0,"starved":0,"grown":0},"finds":[{"puddle":66,"larvae":0,"tadpoles":83,"room":75,"dry_risk":44},{"puddle":176,"larvae":0,"tadpoles":427,"room":24,"dry_risk":0}],"nests":[{"puddle":176,"laid":57,"developing":57,"grown":0}],"found_gone":[]}],[68,{"name":"Uva","family":"loner","carried":50,"eggs":{"unlaid":50,"developing":0,"eaten":0,"dried":0,"starved":0,"grown":0},"finds":[{"puddle":110,"larvae":0,"tadpoles":106,"room":43,"dry_risk":91}],"nests":[],"found_gone":[]}],[69,{"name":"Vega","family":"loner","carried":52,"eggs":{"unlaid":0,"developing":52,"eaten":0,"dried":0,"starved":0,"grown":0},"finds":[{"puddle":154,"larvae":0,"tadpoles":0,"room":29,"dry_risk":23},{"puddle":22,"larvae":0,"tadpoles":0,"room":133,"dry_risk":3},{"puddle":110,"larvae":0,"tadpoles":66,"room":44,"dry_risk":81}],"nests":[{"puddle":22,"laid":52,"developing":52,"grown":0}],"found_gone":[]}],[70,{"name":"Willa","family":"loner","carried":50,"eggs":{"unlaid":50,"developing":0,"eaten":0,"dried":0,"starved":0,"grown":0},"finds":[{"puddle":154,"larvae":0,"tadpoles":72,"room":29,"dry_risk":33},{"puddle":22,"larvae":0,"tadpoles":20,"room":131,"dry_risk":10},{"puddle":110,"larvae":0,"tadpoles":106,"room":43,"dry_risk":91}],"nests":[],"found_gone":[]}],[71,{"name":"Xana","family":"loner","carried":58,"eggs":{"unlaid":58,"developing":0,"eaten":0,"dried":0,"starved":0,"grown":0},"finds":[{"puddle":0,"larvae":0,"tadpoles":125,"room":174,"dry_risk":0},{"puddle":154,"larvae":0,"tadpoles":72,"room":29,"dry_risk":40},{"puddle":22,"larvae":0,"tadpoles":314,"room":130,"dry_risk":16}],"nests":[],"found_gone":[]}],[120,{"name":"Yuca","family":"prudent","carried":64,"eggs":{"unlaid":0,"developing":64,"eaten":0,"dried":0,"starved":0,"grown":0},"finds":[{"puddle":88,"larvae":0,"tadpoles":73,"room":58,"dry_risk":33},{"puddle":176,"larvae":0,"tadpoles":148,"room":24,"dry_risk":0}],"nests":[{"puddle":176,"laid":64,"developing":64,"grown":0}],"found_gone":[]}],[121,{"name":"Zarza","family":"prudent","carried":65,"eggs":{"unlaid":0,"developing":65,"eaten":0,"dried":0,"starved":0,"grown":0},"finds":[{"puddle":154,"larvae":0,"tadpoles":20,"room":29,"dry_risk":30},{"puddle":22,"larvae":0,"tadpoles":20,"room":132,"dry_risk":6},{"puddle":110,"larvae":0,"tadpoles":106,"room":44,"dry_risk":88}],"nests":[{"puddle":22,"laid":65,"developing":65,"grown":0}],"found_gone":[]}],[122,{"name":"Brisa","family":"prudent","carried":47,"eggs":{"unlaid":47,"developing":0,"eaten":0,"dried":0,"starved":0,"grown":0},"finds":[{"puddle":132,"larvae":0,"tadpoles":91,"room":35,"dry_risk":40},{"puddle":176,"larvae":0,"tadpoles":116,"room":25,"dry_risk":0}],"nests":[],"found_gone":[]}],[123,{"name":"Ceiba","family":"prudent","carried":57,"eggs":{"unlaid":0,"developing":57,"eaten":0,"dried":0,"starved":0,"grown":0},"finds":[{"puddle":110,"larvae":0,"tadpoles":66,"room":45,"dry_risk":71},{"puddle":22,"larvae":0,"tadpoles":0,"room":132,"dry_risk":6},{"puddle":154,"larvae":0,"tadpoles":72,"room":29,"dry_risk":37}],"nests":[{"puddle":22,"laid":57,"developing":57,"grown":0}],"found_gone":[]}],[124,{"name":"Duna","family":"prudent","carried":54,"eggs":{"unlaid":54,"developing":0,"eaten":0,"dried":0,"starved":0,"grown":0},"finds":[{"puddle":22,"larvae":0,"tadpoles":435,"room":130,"dry_risk":20},{"puddle":154,"larvae":0,"tadpoles":72,"room":28,"dry_risk":50}],"nests":[],"found_gone":[]}],[125,{"name":"Gota","family":"prudent","carried":61,"eggs":{"unlaid":0,"developing":61,"eaten":0,"dried":0,"starved":0,"grown":0},"finds":[{"puddle":66,"larvae":0,"tadpoles":83,"room":76,"dry_risk":40},{"puddle":132,"larvae":0,"tadpoles":135,"room":35,"dry_risk":47},{"puddle":176,"larvae":0,"tadpoles":257,"room":24,"dry_risk":0}],"nests":[{"puddle":176,"laid":61,"developing":61,"grown":0}],"found_gone":[]}],[126,{"name":"Lima","family":"prudent","carried":46,"eggs":{"unlaid":46,"developing":0,"eaten":0,"dried":0,"starved":0,"grown":0},"finds":[{"puddle":0,"larvae":0,"tadpoles":125,"room":173,"dry_risk":0},{"puddle":22,"larvae":0,"tadpoles":435,"room":130,"dry_risk":16},{"puddle":154,"larvae":0,"tadpoles":72,"room":28,"dry_risk":47}],"nests":[],"found_gone":[]}],[127,{"name":"Menta","family":"prudent","carried":57,"eggs":{"unlaid":0,"developing":57,"eaten":0,"dried":0,"starved":0,"grown":0},"finds":[{"puddle":198,"larvae":0,"tadpoles":20,"room":21,"dry_risk":47}],"nests":[{"puddle":198,"laid":57,"developing":57,"grown":0}],"found_gone":[]}],[128,{"name":"Nuez","family":"prudent","carried":64,"eggs":{"unlaid":0,"developing":64,"eaten":0,"dried":0,"starved":0,"grown":0},"finds":[{"puddle":110,"larvae":0,"tadpoles":66,"room":45,"dry_risk":74},{"puddle":22,"larvae":0,"tadpoles":20,"room":132,"dry_risk":6},{"puddle":154,"larvae":0,"tadpoles":72,"room":29,"dry_risk":37}],"nests":[{"puddle":22,"laid":64,"developing":64,"grown":0}],"found_gone":[]}],[129,{"name":"Ola","family":"prudent","carried":57,"eggs":{"unlaid":57,"developing":0,"eaten":0,"dried":0,"starved":0,"grown":0},"finds":[{"puddle":132,"larvae":0,"tadpoles":20,"room":36,"dry_risk":23},{"puddle":176,"larvae":0,"tadpoles":20,"room":25,"dry_risk":0},{"puddle":88,"larvae":0,"tadpoles":73,"room":58,"dry_risk":30}],"nests":[],"found_gone":[]}],[130,{"name":"Palma","family":"prudent","carried":51,"eggs":{"unlaid":51,"developing":0,"eaten":0,"dried":0,"starved":0,"grown":0},"finds":[{"puddle":132,"larvae":0,"tadpoles":91,"room":36,"dry_risk":33},{"puddle":176,"larvae":0,"tadpoles":62,"room":25,"dry_risk":0},{"puddle":88,"larvae":0,"tadpoles":73,"room":58,"dry_risk":40}],"nests":[],"found_gone":[]}],[131,{"name":"Ruda","family":"prudent","carried":49,"eggs":{"unlaid":0,"developing":49,"eaten":0,"dried":0,"starved":0,"grown":0},"finds":[{"puddle":154,"larvae":0,"tadpoles":0,"room":29,"dry_risk":27},{"puddle":22,"larvae":0,"tadpoles":0,"room":132,"dry_risk":3},{"puddle":110,"larvae":0,"tadpoles":66,"room":44,"dry_risk":84}],"nests":[{"puddle":22,"laid":49,"developing":49,"grown":0}],"found_gone":[]}],[180,{"name":"Sol","family":"hedger","carried":55,"eggs":{"unlaid":35,"developing":20,"eaten":0,"dried":0,"starved":0,"grown":0},"finds":[{"puddle":198,"larvae":0,"tadpoles":20,"room":22,"dry_risk":27},{"puddle":44,"larvae":0,"tadpoles":20,"room":102,"dry_risk":0},{"puddle":110,"larvae":0,"tadpoles":106,"room":43,"dry_risk":95}],"nests":[{"puddle":44,"laid":20,"developing":20,"grown":0}],"found_gone":[]}],[181,{"name":"Abril","family":"hedger","carried":52,"eggs":{"unlaid":0,"developing":52,"eaten":0,"dried":0,"starved":0,"grown":0},"finds":[{"puddle":132,"larvae":0,"tadpoles":91,"room":36,"dry_risk":30},{"puddle":176,"larvae":0,"tadpoles":30,"room":25,"dry_risk":0},{"puddle":88,"larvae":0,"tadpoles":73,"room":58,"dry_risk":37}],"nests":[{"puddle":176,"laid":52,"developing":52,"grown":0}],"found_gone":[]}],[182,{"name":"Laia","family":"hedger","carried":45,"eggs":{"unlaid":0,"developing":45,"eaten":0,"dried":0,"starved":0,"grown":0},"finds":[{"puddle":66,"larvae":0,"tadpoles":83,"room":76,"dry_risk":40},{"puddle":176,"larvae":0,"tadpoles":148,"room":24,"dry_risk":0},{"puddle":132,"larvae":0,"tadpoles":135,"room":35,"dry_risk":47}],"nests":[{"puddle":176,"laid":45,"developing":45,"grown":0}],"found_gone":[]}],[183,{"name":"Mabel","family":"hedger","carried":56,"eggs":{"unlaid":16,"developing":40,"eaten":0,"dried":0,"starved":0,"grown":0},"finds":[{"puddle":198,"larvae":0,"tadpoles":0,"room":23,"dry_risk":20},{"puddle":44,"larvae":0,"tadpoles":0,"room":102,"dry_risk":0},{"puddle":110,"larvae":0,"tadpoles":106,"room":43,"dry_risk":91}],"nests":[{"puddle":198,"laid":20,"developing":20,"grown":0},{"puddle":44,"laid":20,"developing":20,"grown":0}],"found_gone":[]}],[184,{"name":"Bea","family":"hedger","carried":62,"eggs":{"unlaid":0,"developing":62,"eaten":0,"dried":0,"starved":0,"grown":0},"finds":[{"puddle":66,"larvae":0,"tadpoles":20,"room":77,"dry_risk":33},{"puddle":132,"larvae":0,"tadpoles":91,"room":35,"dry_risk":37}],"nests":[{"puddle":66,"laid":62,"developing":62,"grown":0}],"found_gone":[]}],[185,{"name":"Carla","family":"hedger","carried":60,"eggs":{"unlaid":0,"developing":60,"eaten":0,"dried":0,"starved":0,"grown":0},"finds":[{"puddle":110,"larvae":0,"tadpoles":0,"room":46,"dry_risk":67},{"puddle":154,"larvae":0,"tadpoles":0,"room":29,"dry_risk":30},{"puddle":22,"larvae":0,"tadpoles":435,"room":129,"dry_risk":23}],"nests":[{"puddle":154,"laid":20,"developing":20,"grown":0},{"puddle":110,"laid":20,"developing":20,"grown":0},{"puddle":22,"laid":20,"developing":20,"grown":0}],"found_gone":[]}],[186,{"name":"Rama","family":"hedger","carried":48,"eggs":{"unlaid":28,"developing":20,"eaten":0,"dried":0,"starved":0,"grown":0},"finds":[{"puddle":110,"larvae":0,"tadpoles":0,"room":46,"dry_risk":67},{"puddle":154,"larvae":0,"tadpoles":20,"room":29,"dry_risk":30},{"puddle":22,"larvae":0,"tadpoles":435,"room":130,"dry_risk":20}],"nests":[{"puddle":110,"laid":20,"developing":20,"grown":0}],"found_gone":[]}],[187,{"name":"Eda","family":"hedger","carried":54,"eggs":{"unlaid":34,"developing":20,"eaten":0,"dried":0,"starved":0,"grown":0},"finds":[{"puddle":176,"larvae":0,"tadpoles":0,"room":25,"dry_risk":0},{"puddle":132,"larvae":0,"tadpoles":91,"room":36,"dry_risk":33},{"puddle":88,"larvae":0,"tadpoles":73,"room":58,"dry_risk":37}],"nests":[{"puddle":176,"laid":20,"developing":20,"grown":0}],"found_gone":[]}],[188,{"name":"Nadia","family":"hedger","carried":57,"eggs":{"unlaid":57,"developing":0,"eaten":0,"dried":0,"starved":0,"grown":0},"finds":[{"puddle":132,"larvae":0,"tadpoles":91,"room":36,"dry_risk":30},{"puddle":176,"larvae":0,"tadpoles":30,"room":25,"dry_risk":0},{"puddle":88,"larvae":0,"tadpoles":73,"room":58,"dry_risk":37}],"nests":[],"found_gone":[]}],[189,{"name":"Pansy","family":"hedger","carried":57,"eggs":{"unlaid":37,"developing":20,"eaten":0,"dried":0,"starved":0,"grown":0},"finds":[{"puddle":66,"larvae":0,"tadpoles":0,"room":77,"dry_risk":33},{"puddle":110,"larvae":0,"tadpoles":106,"room":43,"dry_risk":91}],"nests":[{"puddle":66,"laid":20,"developing":20,"grown":0}],"found_gone":[]}],[190,{"name":"Sabia","family":"hedger","carried":58,"eggs":{"unlaid":0,"developing":58,"eaten":0,"dried":0,"starved":0,"grown":0},"finds":[{"puddle":110,"larvae":0,"tadpoles":66,"room":45,"dry_risk":71},{"puddle":22,"larvae":0,"tadpoles":0,"room":132,"dry_risk":6},{"puddle":154,"larvae":0,"tadpoles":72,"room":28,"dry_risk":40},{"puddle":0,"larvae":0,"tadpoles":249,"room":172,"dry_risk":0}],"nests":[{"puddle":22,"laid":20,"developing":20,"grown":0},{"puddle":0,"laid":38,"developing":38,"grown":0}],"found_gone":[]}],[191,{"name":"Daisy","family":"hedger","carried":65,"eggs":{"unlaid":35,"developing":30,"eaten":0,"dried":0,"starved":0,"grown":0},"finds":[{"puddle":132,"larvae":0,"tadpoles":0,"room":36,"dry_risk":20},{"puddle":176,"larvae":0,"tadpoles":20,"room":25,"dry_risk":0},{"puddle":88,"larvae":0,"tadpoles":73,"room":58,"dry_risk":37}],"nests":[{"puddle":132,"laid":20,"developing":20,"grown":0},{"puddle":176,"laid":10,"developing":10,"grown":0}],"found_gone":[]}],[240,{"name":"Hada","family":"hasty","carried":73,"eggs":{"unlaid":0,"developing":73,"eaten":0,"dried":0,"starved":0,"grown":0},"finds":[{"puddle":66,"larvae":0,"tadpoles":83,"room":75,"dry_risk":50}],"nests":[{"puddle":66,"laid":73,"developing":73,"grown":0}],"found_gone":[]}],[241,{"name":"Ida","family":"hasty","carried":63,"eggs":{"unlaid":0,"developing":63,"eaten":0,"dried":0,"starved":0,"grown":0},"finds":[{"puddle":66,"larvae":0,"tadpoles":20,"room":77,"dry_risk":37}],"nests":[{"puddle":66,"laid":63,"developing":63,"grown":0}],"found_gone":[]}],[242,{"name":"Talia","family":"hasty","carried":71,"eggs":{"unlaid":0,"developing":71,"eaten":0,"dried":0,"starved":0,"grown":0},"finds":[{"puddle":132,"larvae":0,"tadpoles":20,"room":36,"dry_risk":23}],"nests":[{"puddle":132,"laid":71,"developing":71,"grown":0}],"found_gone":[]}],[243,{"name":"Faye","family":"hasty","carried":66,"eggs":{"unlaid":0,"developing":66,"eaten":0,"dried":0,"starved":0,"grown":0},"finds":[{"puddle":110,"larvae":0,"tadpoles":0,"room":45,"dry_risk":71}],"nests":[{"puddle":110,"laid":66,"developing":66,"grown":0}],"found_gone":[]}],[244,{"name":"Gaia","family":"hasty","carried":64,"eggs":{"unlaid":0,"developing":64,"eaten":0,"dried":0,"starved":0,"grown":0},"finds":[{"puddle":154,"larvae":0,"tadpoles":20,"room":29,"dry_risk":33},{"puddle":22,"larvae":0,"tadpoles":189,"room":131,"dry_risk":13}],"nests":[{"puddle":154,"laid":52,"developing":52,"grown":0},{"puddle":22,"laid":12,"developing":12,"grown":0}],"found_gone":[]}],[245,{"name":"Jade","family":"hasty","carried":58,"eggs":{"unlaid":0,"developing":58,"eaten":0,"dried":0,"starved":0,"grown":0},"finds":[{"puddle":0,"larvae":0,"tadpoles":0,"room":175,"dry_risk":0}],"nests":[{"puddle":0,"laid":58,"developing":58,"grown":0}],"found_gone":[]}],[246,{"name":"Kaia","family":"hasty","carried":65,"eggs":{"unlaid":0,"developing":65,"eaten":0,"dried":0,"starved":0,"grown":0},"finds":[{"puddle":66,"larvae":0,"tadpoles":156,"room":74,"dry_risk":50}],"nests":[{"puddle":66,"laid":65,"developing":65,"grown":0}],"found_gone":[]}],[247,{"name":"Oda","family":"hasty","carried":67,"eggs":{"unlaid":0,"developing":67,"eaten":0,"dried":0,"starved":0,"grown":0},"finds":[{"puddle":0,"larvae":0,"tadpoles":58,"room":174,"dry_risk":0}],"nests":[{"puddle":0,"laid":67,"developing":67,"grown":0}],"found_gone":[]}],[248,{"name":"Zara","family":"hasty","carried":73,"eggs":{"unlaid":0,"developing":73,"eaten":0,"dried":0,"starved":0,"grown":0},"finds":[{"puddle":88,"larvae":0,"tadpoles":0,"room":59,"dry_risk":27}],"nests":[{"puddle":88,"laid":73,"developing":73,"grown":0}],"found_gone":[]}],[249,{"name":"Vera","family":"hasty","carried":61,"eggs":{"unlaid":0,"developing":61,"eaten":0,"dried":0,"starved":0,"grown":0},"finds":[{"puddle":44,"larvae":0,"tadpoles":40,"room":102,"dry_risk":0}],"nests":[{"puddle":44,"laid":61,"developing":61,"grown":0}],"found_gone":[]}],[250,{"name":"Yara","family":"hasty","carried":76,"eggs":{"unlaid":0,"developing":76,"eaten":0,"dried":0,"starved":0,"grown":0},"finds":[{"puddle":0,"larvae":0,"tadpoles":125,"room":173,"dry_risk":0}],"nests":[{"puddle":0,"laid":76,"developing":76,"grown":0}],"found_gone":[]}],[251,{"name":"Ada","family":"hasty","carried":60,"eggs":{"unlaid":0,"developing":60,"eaten":0,"dried":0,"starved":0,"grown":0},"finds":[{"puddle":110,"larvae":0,"tadpoles":66,"room":45,"dry_risk":78},{"puddle":22,"larvae":0,"tadpoles":129,"room":131,"dry_risk":13}],"nests":[{"puddle":22,"laid":60,"developing":60,"grown":0}],"found_gone":[]}]],"carried":3447,"survivors":[],"retired":[{"unlaid":0,"developing":0,"eaten":0,"dried":0,"starved":0,"grown":0},{"unlaid":0,"developing":0,"eaten":0,"dried":0,"starved":0,"grown":0},{"unlaid":0,"developing":0,"eaten":0,"dried":0,"starved":0,"grown":0},{"unlaid":0,"developing":0,"eaten":0,"dried":0,"starved":0,"grown":0},{"unlaid":0,"developing":0,"eaten":0,"dried":0,"starved":0,"grown":0}],"next_id":252,"nights":[[1,{"carried":3447,"retired":{"unlaid":0,"developing":0,"eaten":0,"dried":0,"starved":0,"grown":0}}]]},"broods":[{"mother":183,"nest":0,"puddle":198,"side":{"x":-0.60748744,"y":0.7943293},"laid_at":67,"growth":800},{"mother":191,"nest":0,"puddle":132,"side":{"x":0.65428925,"y":0.75624436},"laid_at":81,"growth":800},{"mother":242,"nest":0,"puddle":132,"side":{"x":0.50201964,"y":-0.86485624},"laid_at":105,"growth":700},{"mother":245,"nest":0,"puddle":0,"side":{"x":0.9742155,"y":-0.22561948},"laid_at":106,"growth":700},{"mother":243,"nest":0,"puddle":110,"side":{"x":-0.9596845,"y":0.28107923},"laid_at":109,"growth":700},{"mother":187,"nest":0,"puddle":176,"side":{"x":0.19764683,"y":0.9802733},"laid_at":113,"growth":700},{"mother":189,"nest":0,"puddle":66,"side":{"x":0.0663423,"y":-0.99779683},"laid_at":115,"growth":700},{"mother":191,"nest":1,"puddle":176,"side":{"x":0.99606,"y":-0.08868274},"laid_at":146,"growth":600},{"mother":247,"nest":0,"puddle":0,"side":{"x":-0.9899346,"y":-0.14152557},"laid_at":150,"growth":600},{"mother":183,"nest":1,"puddle":44,"side":{"x":0.22826642,"y":0.97359866},"laid_at":157,"growth":500},{"mother":185,"nest":0,"puddle":154,"side":{"x":0.24793102,"y":0.9687777},"laid_at":158,"growth":500},{"mother":241,"nest":0,"puddle":66,"side":{"x":-0.00095134793,"y":-0.9999995},"laid_at":165,"growth":500},{"mother":248,"nest":0,"puddle":88,"side":{"x":-0.9961175,"y":-0.088033766},"laid_at":168,"growth":500},{"mother":244,"nest":0,"puddle":154,"side":{"x":-0.75004745,"y":0.6613841},"laid_at":181,"growth":500},{"mother":190,"nest":0,"puddle":22,"side":{"x":0.07819629,"y":0.99693805},"laid_at":185,"growth":500},{"mother":180,"nest":0,"puddle":44,"side":{"x":0.21015199,"y":0.9776687},"laid_at":191,"growth":400},{"mother":249,"nest":0,"puddle":44,"side":{"x":0.038189523,"y":-0.99927056},"laid_at":193,"growth":400},{"mother":8,"nest":0,"puddle":176,"side":{"x":-0.99298996,"y":-0.11819866},"laid_at":205,"growth":400},{"mother":250,"nest":0,"puddle":0,"side":{"x":0.89026403,"y":0.4554447},"laid_at":225,"growth":300},{"mother":123,"nest":0,"puddle":22,"side":{"x":-0.53438836,"y":-0.8452391},"laid_at":232,"growth":300},{"mother":186,"nest":0,"puddle":110,"side":{"x":-0.20553713,"y":-0.9786493},"laid_at":233,"growth":300},{"mother":66,"nest":0,"puddle":176,"side":{"x":-0.99343055,"y":-0.11443659},"laid_at":235,"growth":300},{"mother":4,"nest":0,"puddle":0,"side":{"x":-0.15226609,"y":0.9883396},"laid_at":237,"growth":300},{"mother":69,"nest":0,"puddle":22,"side":{"x":0.009196412,"y":0.99995774},"laid_at":244,"growth":300},{"mother":185,"nest":1,"puddle":110,"side":{"x":-0.19720124,"y":-0.980363},"laid_at":245,"growth":300},{"mother":251,"nest":0,"puddle":22,"side":{"x":0.0713649,"y":0.9974502},"laid_at":245,"growth":300},{"mother":244,"nest":1,"puddle":22,"side":{"x":-0.65845937,"y":-0.7526163},"laid_at":246,"growth":300},{"mother":128,"nest":0,"puddle":22,"side":{"x":-0.5274605,"y":-0.8495796},"laid_at":247,"growth":200},{"mother":8,"nest":1,"puddle":132,"side":{"x":-0.9737115,"y":0.22778493},"laid_at":252,"growth":200},{"mother":131,"nest":0,"puddle":22,"side":{"x":0.010718039,"y":0.99994254},"laid_at":254,"growth":200},{"mother":11,"nest":0,"puddle":176,"side":{"x":-0.99298406,"y":-0.11824803},"laid_at":277,"growth":100},{"mother":240,"nest":0,"puddle":66,"side":{"x":-0.9270483,"y":-0.37494168},"laid_at":277,"growth":100},{"mother":66,"nest":1,"puddle":132,"side":{"x":-0.97353625,"y":0.22853245},"laid_at":282,"growth":100},{"mother":3,"nest":0,"puddle":176,"side":{"x":-0.9927468,"y":-0.12022419},"laid_at":286,"growth":100},{"mother":121,"nest":0,"puddle":22,"side":{"x":0.016500391,"y":0.9998639},"laid_at":288,"growth":100},{"mother":6,"nest":0,"puddle":22,"side":{"x":0.0164906,"y":0.99986404},"laid_at":290,"growth":100},{"mother":246,"nest":0,"puddle":66,"side":{"x":-0.6911187,"y":-0.72274125},"laid_at":294,"growth":100},{"mother":184,"nest":0,"puddle":66,"side":{"x":-0.07724638,"y":0.997012},"laid_at":312,"growth":0},{"mother":190,"nest":1,"puddle":0,"side":{"x":-0.30031806,"y":0.95383906},"laid_at":323,"growth":0},{"mother":127,"nest":0,"puddle":198,"side":{"x":-0.95049495,"y":0.31074014},"laid_at":325,"growth":0},{"mother":185,"nest":2,"puddle":22,"side":{"x":-0.00025793904,"y":1},"laid_at":325,"growth":0},{"mother":120,"nest":0,"puddle":176,"side":{"x":-0.9985828,"y":-0.05322008},"laid_at":327,"growth":0},{"mother":182,"nest":0,"puddle":176,"side":{"x":0.92561525,"y":-0.37846598},"laid_at":329,"growth":0},{"mother":125,"nest":0,"puddle":176,"side":{"x":0.86813277,"y":-0.49633202},"laid_at":331,"growth":0},{"mother":181,"nest":0,"puddle":176,"side":{"x":-0.9933015,"y":-0.1155515},"laid_at":331,"growth":0},{"mother":3,"nest":1,"puddle":132,"side":{"x":-0.9737404,"y":0.2276612},"laid_at":333,"growth":0},{"mother":65,"nest":0,"puddle":176,"side":{"x":0.85866374,"y":-0.5125392},"laid_at":334,"growth":0},{"mother":67,"nest":0,"puddle":176,"side":{"x":0.18443793,"y":-0.9828441},"laid_at":335,"growth":0}],"passings":[]},"frogs":[{"id":0,"wakes":124,"errand":{"seeking":154},"from":{"x":1806.9648,"y":899.93085},"to":{"x":1216.2751,"y":332.9622},"facing":{"x":-0.7214443,"y":-0.6924724},"began":240,"ends":405},{"id":1,"wakes":181,"errand":{"tasting":44},"from":{"x":1756.4955,"y":740.8054},"to":{"x":1756.4955,"y":740.8054},"facing":{"x":-0.21254866,"y":-0.9771505},"began":329,"ends":347},{"id":2,"wakes":136,"errand":{"tasting":0},"from":{"x":1286.5162,"y":116.976234},"to":{"x":1286.5162,"y":116.976234},"facing":{"x":0.1471823,"y":-0.9891094},"began":332,"ends":350},{"id":3,"wakes":57,"errand":{"whipping":[132,24]},"from":{"x":608.7593,"y":925.7615},"to":{"x":608.7593,"y":925.7615},"facing":{"x":0.9737404,"y":-0.2276612},"began":333,"ends":365},{"id":4,"wakes":48,"errand":"gone","from":{"x":1286.2587,"y":117.07422},"to":{"x":1337.7472,"y":171.608},"facing":{"x":0.68651354,"y":0.72711694},"began":269,"ends":284},{"id":5,"wakes":122,"errand":{"seeking":66},"from":{"x":237.82516,"y":911.67865},"to":{"x":644.38214,"y":498.52905},"facing":{"x":0.70139706,"y":-0.7127707},"began":281,"ends":396},{"id":6,"wakes":116,"errand":"leaving","from":{"x":1261.8181,"y":462.1473},"to":{"x":1275.969,"y":535.80023},"facing":{"x":0.18867838,"y":0.98203903},"began":322,"ends":337},{"id":7,"wakes":195,"errand":{"seeking":88},"from":{"x":566.54126,"y":944.40106},"to":{"x":237.5957,"y":912.2632},"facing":{"x":-0.9952614,"y":-0.09723672},"began":281,"ends":346},{"id":8,"wakes":1,"errand":"gone","from":{"x":608.6139,"y":925.7986},"to":{"x":534.5036,"y":937.31647},"facing":{"x":-0.9881375,"y":0.15357183},"began":284,"ends":299},{"id":9,"wakes":195,"errand":{"seeking":88},"from":{"x":608.14594,"y":922.7614},"to":{"x":237.69594,"y":910.4013},"facing":{"x":-0.99944377,"y":-0.033346556},"began":291,"ends":366},{"id":10,"wakes":49,"errand":{"going_back":[88,55]},"from":{"x":564.7879,"y":938.82196},"to":{"x":237.65228,"y":911.82764},"facing":{"x":-0.9966128,"y":-0.08223772},"began":273,"ends":338},{"id":11,"wakes":53,"errand":{"seeking":66},"from":{"x":525.2371,"y":945.32605},"to":{"x":657.7682,"y":506.37073},"facing":{"x":0.28903705,"y":-0.9573178},"began":309,"ends":399},{"id":60,"wakes":121,"errand":{"going_back":[176,50]},"from":{"x":662.83795,"y":507.7637},"to":{"x":551.30225,"y":927.70825},"facing":{"x":-0.25669667,"y":0.966492},"began":315,"ends":400},{"id":61,"wakes":119,"errand":{"going_back":[0,63]},"from":{"x":1270.3654,"y":380.7052},"to":{"x":1289.9281,"y":117.301506},"facing":{"x":0.074065074,"y":-0.9972534},"began":315,"ends":370},{"id":62,"wakes":160,"errand":{"seeking":110},"from":{"x":641.4172,"y":455.0987},"to":{"x":1241.4019,"y":632.0323},"facing":{"x":0.95916295,"y":0.28285414},"began":288,"ends":413},{"id":63,"wakes":41,"errand":{"going_back":[88,56]},"from":{"x":608.54645,"y":925.5018},"to":{"x":237.73398,"y":910.6012},"facing":{"x":-0.9991936,"y":-0.04015118},"began":270,"ends":345},{"id":64,"wakes":201,"errand":{"seeking":88},"from":{"x":566.79565,"y":946.93225},"to":{"x":237.57324,"y":912.4637},"facing":{"x":-0.9945639,"y":-0.10412776},"began":282,"ends":347},{"id":65,"wakes":70,"errand":{"whipping":[176,57]},"from":{"x":563.8244,"y":937.13574},"to":{"x":563.8244,"y":937.13574},"facing":{"x":-0.85866374,"y":0.5125392},"began":334,"ends":366},{"id":66,"wakes":0,"errand":"gone","from":{"x":608.6718,"y":925.80383},"to":{"x":561.0588,"y":983.7521},"facing":{"x":-0.6348405,"y":0.77264327},"began":314,"ends":329},{"id":67,"wakes":169,"errand":{"whipping":[176,57]},"from":{"x":549.81604,"y":927.2855},"to":{"x":549.81604,"y":927.2855},"facing":{"x":-0.18443793,"y":0.9828441},"began":335,"ends":367},{"id":68,"wakes":202,"errand":{"seeking":154},"from":{"x":1260.8678,"y":664.97217},"to":{"x":1204.1375,"y":339.32605},"facing":{"x":-0.17162378,"y":-0.9851626},"began":295,"ends":360},{"id":69,"wakes":95,"errand":"gone","from":{"x":1261.5186,"y":462.26877},"to":{"x":1261.9601,"y":537.26746},"facing":{"x":0.0058870455,"y":0.9999827},"began":276,"ends":291},{"id":70,"wakes":157,"errand":{"seeking":44},"from":{"x":1263.2772,"y":613.42365},"to":{"x":1712.4111,"y":697.94867},"facing":{"x":0.98274815,"y":0.18494888},"began":286,"ends":376},{"id":71,"wakes":154,"errand":{"tasting":110},"from":{"x":1264.1848,"y":613.51654},"to":{"x":1264.1848,"y":613.51654},"facing":{"x":0.07990895,"y":0.9968021},"began":328,"ends":346},{"id":120,"wakes":186,"errand":{"whipping":[176,64]},"from":{"x":525.1507,"y":946.68524},"to":{"x":525.1507,"y":946.68524},"facing":{"x":0.9985828,"y":0.05322008},"began":327,"ends":359},{"id":121,"wakes":39,"errand":"gone","from":{"x":1261.8186,"y":462.15244},"to":{"x":1303.909,"y":524.22815},"facing":{"x":0.56120604,"y":0.82767624},"began":320,"ends":335},{"id":122,"wakes":196,"errand":{"seeking":88},"from":{"x":566.36865,"y":943.4879},"to":{"x":237.6005,"y":912.191},"facing":{"x":-0.99549955,"y":-0.09476613},"began":282,"ends":347},{"id":123,"wakes":48,"errand":"gone","from":{"x":1239.0608,"y":386.01617},"to":{"x":1188.1233,"y":330.96738},"facing":{"x":-0.67916673,"y":-0.73398405},"began":264,"ends":279},{"id":124,"wakes":191,"errand":{"going_back":[22,54]},"from":{"x":1216.8934,"y":332.1561},"to":{"x":1242.8369,"y":384.21323},"facing":{"x":0.44604295,"y":0.89501154},"began":332,"ends":342},{"id":125,"wakes":147,"errand":{"whipping":[176,61]},"from":{"x":564.0238,"y":937.4714},"to":{"x":564.0238,"y":937.4714},"facing":{"x":-0.86813277,"y":0.49633202},"began":331,"ends":363},{"id":126,"wakes":176,"errand":{"going_back":[0,46]},"from":{"x":1215.5234,"y":333.59064},"to":{"x":1280.1531,"y":115.496994},"facing":{"x":0.28412592,"y":-0.95878696},"began":325,"ends":370},{"id":127,"wakes":192,"errand":{"whipping":[198,57]},"from":{"x":1795.8046,"y":924.5667},"to":{"x":1795.8046,"y":924.5667},"facing":{"x":0.95049495,"y":-0.31074014},"began":325,"ends":357},{"id":128,"wakes":93,"errand":"gone","from":{"x":1239.3672,"y":385.86935},"to":{"x":1199.6566,"y":322.24493},"facing":{"x":-0.52947444,"y":-0.84832585},"began":279,"ends":294},{"id":129,"wakes":41,"errand":{"tasting":66},"from":{"x":644.2359,"y":498.68643},"to":{"x":644.2359,"y":498.68643},"facing":{"x":0.7012631,"y":-0.71290255},"began":325,"ends":343},{"id":130,"wakes":151,"errand":{"seeking":66},"from":{"x":237.74797,"y":912.22614},"to":{"x":644.42456,"y":498.51074},"facing":{"x":0.70101416,"y":-0.7131474},"began":295,"ends":410},{"id":131,"wakes":15,"errand":"gone","from":{"x":1261.5812,"y":462.24265},"to":{"x":1278.4551,"y":535.3198},"facing":{"x":0.22498532,"y":0.9743622},"began":286,"ends":301},{"id":180,"wakes":95,"errand":{"going_back":[198,35]},"from":{"x":1291.8214,"y":644.6645},"to":{"x":1797.2786,"y":909.1731},"facing":{"x":0.88601494,"y":0.46365666},"began":336,"ends":451},{"id":181,"wakes":102,"errand":{"whipping":[176,52]},"from":{"x":525.28174,"y":945.3883},"to":{"x":525.28174,"y":945.3883},"facing":{"x":0.9933015,"y":0.1155515},"began":331,"ends":363},{"id":182,"wakes":130,"errand":{"whipping":[176,45]},"from":{"x":565.2007,"y":939.93054},"to":{"x":565.2007,"y":939.93054},"facing":{"x":-0.92561525,"y":0.37846598},"began":329,"ends":361},{"id":183,"wakes":4,"errand":{"seeking":22},"from":{"x":1291.9225,"y":644.67255},"to":{"x":1266.7418,"y":461.66107},"facing":{"x":-0.13630646,"y":-0.99066675},"began":302,"ends":337},{"id":184,"wakes":51,"errand":{"whipping":[66,62]},"from":{"x":664.5943,"y":507.88718},"to":{"x":664.5943,"y":507.88718},"facing":{"x":0.07724638,"y":-0.997012},"began":312,"ends":344},{"id":185,"wakes":52,"errand":{"whipping":[22,20]},"from":{"x":1261.1278,"y":462.10922},"to":{"x":1261.1278,"y":462.10922},"facing":{"x":0.00025793904,"y":-1},"began":325,"ends":357},{"id":186,"wakes":17,"errand":{"going_back":[154,28]},"from":{"x":1261.0796,"y":462.14005},"to":{"x":1208.8652,"y":337.9091},"facing":{"x":-0.38746813,"y":-0.92188317},"began":313,"ends":338},{"id":187,"wakes":70,"errand":{"seeking":66},"from":{"x":237.90562,"y":911.1133},"to":{"x":644.34796,"y":498.53818},"facing":{"x":0.70179236,"y":-0.71238166},"began":271,"ends":386},{"id":188,"wakes":142,"errand":{"going_back":[176,10]},"from":{"x":237.75519,"y":912.45374},"to":{"x":525.28735,"y":945.4234},"facing":{"x":0.9934901,"y":0.11391782},"began":281,"ends":341},{"id":189,"wakes":32,"errand":{"seeking":154},"from":{"x":1241.2507,"y":631.1099},"to":{"x":1203.2113,"y":339.4838},"facing":{"x":-0.12934332,"y":-0.9915998},"began":285,"ends":345},{"id":190,"wakes":79,"errand":{"whipping":[0,38]},"from":{"x":1279.3716,"y":115.355576},"to":{"x":1279.3716,"y":115.355576},"facing":{"x":0.30031806,"y":-0.95383906},"began":323,"ends":355},{"id":191,"wakes":13,"errand":{"seeking":66},"from":{"x":237.80272,"y":912.4058},"to":{"x":644.3581,"y":498.59082},"facing":{"x":0.70082194,"y":-0.71333617},"began":261,"ends":376},{"id":240,"wakes":149,"errand":"gone","from":{"x":636.7033,"y":463.13663},"to":{"x":582.8978,"y":410.8875},"facing":{"x":-0.71740645,"y":-0.69665486},"began":309,"ends":324},{"id":241,"wakes":132,"errand":"gone","from":{"x":667.07745,"y":442.58588},"to":{"x":610.85364,"y":392.9484},"facing":{"x":-0.74965113,"y":-0.6618333},"began":197,"ends":212},{"id":242,"wakes":52,"errand":"gone","from":{"x":644.0455,"y":899.4008},"to":{"x":713.52185,"y":871.15125},"facing":{"x":0.92635125,"y":-0.37666076},"began":137,"ends":152},{"id":243,"wakes":71,"errand":"gone","from":{"x":1240.7765,"y":646.8247},"to":{"x":1177.9956,"y":687.8559},"facing":{"x":-0.83707863,"y":0.54708266},"began":141,"ends":156},{"id":244,"wakes":118,"errand":"gone","from":{"x":1233.9198,"y":389.82547},"to":{"x":1210.9965,"y":318.41455},"facing":{"x":-0.30564457,"y":-0.9521457},"began":278,"ends":293},{"id":245,"wakes":53,"errand":"gone","from":{"x":1339.0918,"y":60.288544},"to":{"x":1413.9824,"y":56.24042},"facing":{"x":0.99854225,"y":-0.053974997},"began":138,"ends":153},{"id":246,"wakes":206,"errand":"leaving","from":{"x":644.5585,"y":451.85196},"to":{"x":592.2086,"y":398.1445},"facing":{"x":-0.6979982,"y":-0.7160996},"began":326,"ends":341},{"id":247,"wakes":117,"errand":"gone","from":{"x":1247.0121,"y":64.247475},"to":{"x":1175.2665,"y":86.1009},"facing":{"x":-0.9566077,"y":0.2913789},"began":182,"ends":197},{"id":248,"wakes":115,"errand":"gone","from":{"x":179.23569,"y":906.8352},"to":{"x":105.40718,"y":920.0394},"facing":{"x":-0.9843801,"y":0.17605633},"began":200,"ends":215},{"id":249,"wakes":155,"errand":"gone","from":{"x":1750.0726,"y":667.7312},"to":{"x":1786.8812,"y":602.385},"facing":{"x":0.4907814,"y":-0.8712828},"began":225,"ends":240},{"id":250,"wakes":167,"errand":"gone","from":{"x":1335.009,"y":92.17462},"to":{"x":1409.2742,"y":102.64819},"facing":{"x":0.99020123,"y":0.13964754},"began":257,"ends":272},{"id":251,"wakes":134,"errand":"gone","from":{"x":1264.0931,"y":462.23355},"to":{"x":1225.2347,"y":526.382},"facing":{"x":-0.51811194,"y":0.8553128},"began":277,"ends":292}],"dragonflies":[],"history":[[12,12,12,12,12]],"adults":[400,400,400,400,400],"grown_by_last_dusk":[0,0,0,0,0],"luck":{"seed":3485295579060672895}},"alone":{"now":336,"weather":{"began":-100,"ends":0,"next":1340},"puddles":[{"at":{"x":1293.3761,"y":70.875885},"radius":42,"depth":6285,"water":5949,"is_shaded":false,"larvae":[],"is_filled":false},{"at":{"x":720.04456,"y":873.2854},"radius":41.755104,"depth":7006,"water":6670,"is_shaded":false,"larvae":[],"is_filled":false},{"at":{"x":264.17255,"y":503.0838},"radius":41.511322,"depth":4354,"water":4018,"is_shaded":false,"larvae":[],"is_filled":false},{"at":{"x":701.3793,"y":322.06714},"radius":41.268658,"depth":7676,"water":7340,"is_shaded":false,"larvae":[],"is_filled":false},{"at":{"x":1015.1461,"y":263.45438},"radius":41.027107,"depth":7929,"water":7593,"is_shaded":false,"larvae":[],"is_filled":false},{"at":{"x":1761.2814,"y":1041.484},"radius":40.786674,"depth":7909,"water":7573,"is_shaded":false,"larvae":[],"is_filled":false},{"at":{"x":1231.1381,"y":812.075},"radius":40.547356,"depth":6489,"water":6153,"is_shaded":false,"larvae":[],"is_filled":false},{"at":{"x":148.03885,"y":152.88326},"radius":40.309155,"depth":6012,"water":5676,"is_shaded":false,"larvae":[],"is_filled":false},{"at":{"x":84.30901,"y":878.00116},"radius":40.072067,"depth":4195,"water":3859,"is_shaded":false,"larvae":[],"is_filled":false},{"at":{"x":852.34357,"y":328.7889},"radius":39.836094,"depth":5992,"water":5656,"is_shaded":false,"larvae":[],"is_filled":false},{"at":{"x":1123.8574,"y":769.99475},"radius":39.601242,"depth":5355,"water":5019,"is_shaded":false,"larvae":[],"is_filled":false},{"at":{"x":744.1712,"y":1007.20575},"radius":39.3675,"depth":4756,"water":4420,"is_shaded":false,"larvae":[],"is_filled":false},{"at":{"x":1572.1534,"y":424.68234},"radius":39.134876,"depth":6999,"water":6663,"is_shaded":false,"larvae":[],"is_filled":false},{"at":{"x":1621.4934,"y":833.4862},"radius":38.903366,"depth":5621,"water":5285,"is_shaded":false,"larvae":[],"is_filled":false},{"at":{"x":433.92227,"y":652.5342},"radius":38.672974,"depth":4842,"water":4506,"is_shaded":false,"larvae":[],"is_filled":false},{"at":{"x":1540.9386,"y":975.99976},"radius":38.4437,"depth":5396,"water":5060,"is_shaded":false,"larvae":[],"is_filled":false},{"at":{"x":863.2143,"y":124.43893},"radius":38.215538,"depth":4114,"water":3778,"is_shaded":false,"larvae":[],"is_filled":false},{"at":{"x":1169.3192,"y":135.3604},"radius":37.988495,"depth":5040,"water":4704,"is_shaded":false,"larvae":[],"is_filled":false},{"at":{"x":806.1576,"y":487.24304},"radius":37.76256,"depth":5844,"water":5508,"is_shaded":false,"larvae":[],"is_filled":false},{"at":{"x":942.9153,"y":592.4856},"radius":37.53775,"depth":7703,"water":7367,"is_shaded":false,"larvae":[],"is_filled":false},{"at":{"x":395.1356,"y":325.02454},"radius":37.31405,"depth":6348,"water":6012,"is_shaded":false,"larvae":[],"is_filled":false},{"at":{"x":1654.3965,"y":323.5683},"radius":37.091465,"depth":7681,"water":7345,"is_shaded":false,"larvae":[],"is_filled":false},{"at":{"x":1261.1384,"y":420.93625},"radius":36.87,"depth":4494,"water":4158,"is_shaded":false,"larvae":[],"is_filled":false},{"at":{"x":1470.4216,"y":210.16866},"radius":36.64965,"depth":6228,"water":5892,"is_shaded":false,"larvae":[],"is_filled":false},{"at":{"x":1036.7849,"y":1015.0542},"radius":36.430412,"depth":7104,"water":6768,"is_shaded":false,"larvae":[],"is_filled":false},{"at":{"x":949.32886,"y":471.69717},"radius":36.212296,"depth":7443,"water":7107,"is_shaded":false,"larvae":[],"is_filled":false},{"at":{"x":298.54556,"y":394.94928},"radius":35.99529,"depth":6199,"water":5863,"is_shaded":false,"larvae":[],"is_filled":false},{"at":{"x":463.23544,"y":1049.0339},"radius":35.7794,"depth":3963,"water":3627,"is_shaded":false,"larvae":[],"is_filled":false},{"at":{"x":1506.9691,"y":580.56964},"radius":35.56463,"depth":4683,"water":4347,"is_shaded":false,"larvae":[],"is_filled":false},{"at":{"x":1511.1544,"y":1077.5864},"radius":35.35097,"depth":4832,"water":4496,"is_shaded":false,"larvae":[],"is_filled":false},{"at":{"x":593.4214,"y":844.4088},"radius":35.138428,"depth":5573,"water":5237,"is_shaded":false,"larvae":[],"is_filled":false},{"at":{"x":1298.1101,"y":1057.1646},"radius":34.927006,"depth":7061,"water":6725,"is_shaded":false,"larvae":[],"is_filled":false},{"at":{"x":1085.1382,"y":884.99615},"radius":34.716698,"depth":6067,"water":5731,"is_shaded":false,"larvae":[],"is_filled":false},{"at":{"x":312.2191,"y":51.412846},"radius":34.5075,"depth":3641,"water":3305,"is_shaded":false,"larvae":[],"is_filled":false},{"at":{"x":551.29254,"y":63.062878},"radius":34.299423,"depth":4525,"water":4189,"is_shaded":false,"larvae":[],"is_filled":false},{"at":{"x":1413.3604,"y":767.9367},"radius":34.09246,"depth":6413,"water":6077,"is_shaded":false,"larvae":[],"is_filled":false},{"at":{"x":881.66296,"y":927.61646},"radius":33.886612,"depth":4293,"water":3957,"is_shaded":false,"larvae":[],"is_filled":false},{"at":{"x":90.65829,"y":543.6557},"radius":33.681877,"depth":4586,"water":4250,"is_shaded":false,"larvae":[],"is_filled":false},{"at":{"x":694.25696,"y":714.8754},"radius":33.478264,"depth":3931,"water":3595,"is_shaded":false,"larvae":[],"is_filled":false},{"at":{"x":1090.1304,"y":542.609},"radius":33.275764,"depth":3662,"water":3326,"is_shaded":false,"larvae":[],"is_filled":false},{"at":{"x":136.35686,"y":1072.0618},"radius":33.07438,"depth":4129,"water":3793,"is_shaded":false,"larvae":[],"is_filled":false},{"at":{"x":272.0728,"y":740.7038},"radius":32.87411,"depth":5308,"water":4972,"is_shaded":false,"larvae":[],"is_filled":false},{"at":{"x":1374.9093,"y":510.43048},"radius":32.674957,"depth":3807,"water":3471,"is_shaded":false,"larvae":[],"is_filled":false},{"at":{"x":753.9937,"y":92.71923},"radius":32.47692,"depth":6335,"water":5999,"is_shaded":false,"larvae":[],"is_filled":false},{"at":{"x":1748.6571,"y":704.77},"radius":32.28,"depth":7065,"water":6729,"is_shaded":false,"larvae":[],"is_filled":false},{"at":{"x":430.718,"y":433.87747},"radius":32.084194,"depth":5325,"water":4989,"is_shaded":false,"larvae":[],"is_filled":false},{"at":{"x":526.9706,"y":234.67491},"radius":31.889505,"depth":6999,"water":6663,"is_shaded":false,"larvae":[],"is_filled":false},{"at":{"x":1153.2511,"y":983.71826},"radius":31.695929,"depth":6626,"water":6290,"is_shaded":false,"larvae":[],"is_filled":false},{"at":{"x":223.02362,"y":638.5819},"radius":31.50347,"depth":6403,"water":6067,"is_shaded":false,"larvae":[],"is_filled":false},{"at":{"x":278.37808,"y":205.8187},"radius":31.312128,"depth":5745,"water":5409,"is_shaded":false,"larvae":[],"is_filled":false},{"at":{"x":152.1586,"y":347.76437},"radius":31.1219,"depth":7016,"water":6680,"is_shaded":false,"larvae":[],"is_filled":false},{"at":{"x":408.3893,"y":115.77322},"radius":30.932789,"depth":3822,"water":3486,"is_shaded":false,"larvae":[],"is_filled":false},{"at":{"x":644.65436,"y":62.450565},"radius":30.744793,"depth":5527,"water":5191,"is_shaded":false,"larvae":[],"is_filled":false},{"at":{"x":726.3447,"y":583.13525},"radius":30.557915,"depth":4389,"water":4053,"is_shaded":false,"larvae":[],"is_filled":false},{"at":{"x":1176.1298,"y":243.83072},"radius":30.37215,"depth":5046,"water":4710,"is_shaded":false,"larvae":[],"is_filled":false},{"at":{"x":624.31964,"y":1005.8491},"radius":30.1875,"depth":3438,"water":3102,"is_shaded":false,"larvae":[],"is_filled":false},{"at":{"x":111.31478,"y":696.6206},"radius":30.003967,"depth":4403,"water":4067,"is_shaded":false,"larvae":[],"is_filled":false},{"at":{"x":1199.9417,"y":540.54535},"radius":29.82155,"depth":4202,"water":3866,"is_shaded":false,"larvae":[],"is_filled":false},{"at":{"x":506.65152,"y":329.83395},"radius":29.64025,"depth":6283,"water":5947,"is_shaded":false,"larvae":[],"is_filled":false},{"at":{"x":927.8513,"y":1033.4498},"radius":29.460062,"depth":5007,"water":4671,"is_shaded":false,"larvae":[],"is_filled":false},{"at":{"x":838.4896,"y":634.3709},"radius":29.280993,"depth":5626,"water":5290,"is_shaded":false,"larvae":[],"is_filled":false},{"at":{"x":1357.165,"y":612.62476},"radius":29.103039,"depth":5683,"water":5347,"is_shaded":false,"larvae":[],"is_filled":false},{"at":{"x":458.5013,"y":775.0055},"radius":28.926199,"depth":5551,"water":5215,"is_shaded":false,"larvae":[],"is_filled":false},{"at":{"x":1094.6733,"y":43.659065},"radius":28.750477,"depth":6377,"water":6041,"is_shaded":false,"larvae":[],"is_filled":false},{"at":{"x":1457.343,"y":439.758},"radius":28.57587,"depth":6190,"water":5854,"is_shaded":false,"larvae":[],"is_filled":false},{"at":{"x":1759.895,"y":120.78011},"radius":28.402378,"depth":6340,"water":6004,"is_shaded":false,"larvae":[],"is_filled":false},{"at":{"x":667.1087,"y":475.434},"radius":28.23,"depth":2974,"water":2638,"is_shaded":false,"larvae":[],"is_filled":false},{"at":{"x":501.36115,"y":485.13892},"radius":28.058739,"depth":5371,"water":5035,"is_shaded":false,"larvae":[],"is_filled":false},{"at":{"x":1633.1011,"y":583.5478},"radius":27.888596,"depth":4714,"water":4378,"is_shaded":false,"larvae":[],"is_filled":false},{"at":{"x":1567.2546,"y":203.14392},"radius":27.719566,"depth":5338,"water":5002,"is_shaded":false,"larvae":[],"is_filled":false},{"at":{"x":412.25275,"y":232.05916},"radius":27.551653,"depth":3724,"water":3388,"is_shaded":false,"larvae":[],"is_filled":false},{"at":{"x":1789.4049,"y":246.04227},"radius":27.384857,"depth":3671,"water":3335,"is_shaded":false,"larvae":[],"is_filled":false},{"at":{"x":807.76575,"y":793.90894},"radius":27.219173,"depth":4162,"water":3826,"is_shaded":false,"larvae":[],"is_filled":false},{"at":{"x":1166.6715,"y":615.73376},"radius":27.054607,"depth":5671,"water":5335,"is_shaded":false,"larvae":[],"is_filled":false},{"at":{"x":1034.1595,"y":802.3565},"radius":26.891155,"depth":6181,"water":5845,"is_shaded":false,"larvae":[],"is_filled":false},{"at":{"x":1439.7561,"y":681.683},"radius":26.72882,"depth":3002,"water":2666,"is_shaded":false,"larvae":[],"is_filled":false},{"at":{"x":1645.0844,"y":1005.6668},"radius":26.567602,"depth":6018,"water":5682,"is_shaded":false,"larvae":[],"is_filled":false},{"at":{"x":1165.9598,"y":1092.0457},"radius":26.407497,"depth":4380,"water":4044,"is_shaded":false,"larvae":[],"is_filled":false},{"at":{"x":878.60034,"y":231.88087},"radius":26.248512,"depth":5764,"water":5428,"is_shaded":false,"larvae":[],"is_filled":false},{"at":{"x":507.44302,"y":136.70093},"radius":26.090641,"depth":2829,"water":2493,"is_shaded":false,"larvae":[],"is_filled":false},{"at":{"x":1414.2397,"y":859.75433},"radius":25.933884,"depth":3114,"water":2778,"is_shaded":false,"larvae":[],"is_filled":false},{"at":{"x":945.1649,"y":742.05994},"radius":25.778244,"depth":6418,"water":6082,"is_shaded":false,"larvae":[],"is_filled":false},{"at":{"x":1665.3,"y":42.088142},"radius":25.623718,"depth":5004,"water":4668,"is_shaded":false,"larvae":[],"is_filled":false},{"at":{"x":1584.9255,"y":78.0168},"radius":25.47031,"depth":3608,"water":3272,"is_shaded":false,"larvae":[],"is_filled":false},{"at":{"x":1003.6941,"y":125.9762},"radius":25.318016,"depth":4862,"water":4526,"is_shaded":false,"larvae":[],"is_filled":false},{"at":{"x":937.41534,"y":384.38892},"radius":25.16684,"depth":2743,"water":2407,"is_shaded":false,"larvae":[],"is_filled":false},{"at":{"x":227.37762,"y":980.9844},"radius":25.016777,"depth":3581,"water":3245,"is_shaded":false,"larvae":[],"is_filled":false},{"at":{"x":155.09958,"y":55.44626},"radius":24.867832,"depth":3185,"water":2849,"is_shaded":false,"larvae":[],"is_filled":false},{"at":{"x":208.60376,"y":909.43066},"radius":24.720001,"depth":3632,"water":3296,"is_shaded":false,"larvae":[],"is_filled":false},{"at":{"x":351.5229,"y":1040.995},"radius":24.573286,"depth":5876,"water":5540,"is_shaded":false,"larvae":[],"is_filled":false},{"at":{"x":316.53702,"y":665.82495},"radius":24.427689,"depth":4137,"water":3801,"is_shaded":false,"larvae":[],"is_filled":false},{"at":{"x":604.5096,"y":397.1029},"radius":24.283203,"depth":3503,"water":3167,"is_shaded":false,"larvae":[],"is_filled":false},{"at":{"x":1731.4268,"y":197.67839},"radius":24.139835,"depth":4684,"water":4348,"is_shaded":false,"larvae":[],"is_filled":false},{"at":{"x":1062.972,"y":446.65338},"radius":23.997581,"depth":4700,"water":4364,"is_shaded":false,"larvae":[],"is_filled":false},{"at":{"x":1619.4418,"y":1113.8407},"radius":23.856445,"depth":4495,"water":4159,"is_shaded":false,"larvae":[],"is_filled":false},{"at":{"x":323.0432,"y":911.0129},"radius":23.716425,"depth":5327,"water":4991,"is_shaded":false,"larvae":[],"is_filled":false},{"at":{"x":1528.3086,"y":881.58655},"radius":23.577522,"depth":6446,"water":6110,"is_shaded":false,"larvae":[],"is_filled":false},{"at":{"x":1525.4858,"y":675.5926},"radius":23.439732,"depth":2778,"water":2442,"is_shaded":false,"larvae":[],"is_filled":false},{"at":{"x":526.3129,"y":654.40564},"radius":23.303059,"depth":5705,"water":5369,"is_shaded":false,"larvae":[],"is_filled":false},{"at":{"x":1358.8281,"y":160.597},"radius":23.1675,"depth":3695,"water":3359,"is_shaded":false,"larvae":[],"is_filled":false},{"at":{"x":848.19464,"y":1067.8441},"radius":23.033056,"depth":6229,"water":5893,"is_shaded":false,"larvae":[],"is_filled":false},{"at":{"x":540.49036,"y":1007.7907},"radius":22.89973,"depth":4122,"water":3786,"is_shaded":false,"larvae":[],"is_filled":false},{"at":{"x":227.0519,"y":1084.4269},"radius":22.767519,"depth":6559,"water":6223,"is_shaded":false,"larvae":[],"is_filled":false},{"at":{"x":645.1377,"y":171.5082},"radius":22.636425,"depth":4820,"water":4484,"is_shaded":false,"larvae":[],"is_filled":false},{"at":{"x":1318.727,"y":870.09106},"radius":22.506447,"depth":5002,"water":4666,"is_shaded":false,"larvae":[],"is_filled":false},{"at":{"x":540.5805,"y":768.325},"radius":22.377583,"depth":5214,"water":4878,"is_shaded":false,"larvae":[],"is_filled":false},{"at":{"x":1507.8872,"y":815.69073},"radius":22.249834,"depth":4385,"water":4049,"is_shaded":false,"larvae":[],"is_filled":false},{"at":{"x":1706.7917,"y":440.47552},"radius":22.123201,"depth":4460,"water":4124,"is_shaded":false,"larvae":[],"is_filled":false},{"at":{"x":1174.5142,"y":884.1501},"radius":21.997684,"depth":3725,"water":3389,"is_shaded":false,"larvae":[],"is_filled":false},{"at":{"x":943.6385,"y":201.1128},"radius":21.873285,"depth":3661,"water":3325,"is_shaded":false,"larvae":[],"is_filled":false},{"at":{"x":1266.2567,"y":639.3619},"radius":21.75,"depth":2349,"water":2013,"is_shaded":false,"larvae":[],"is_filled":false},{"at":{"x":1630.9772,"y":137.0593},"radius":21.62783,"depth":5041,"water":4705,"is_shaded":false,"larvae":[],"is_filled":false},{"at":{"x":1105.7877,"y":671.8403},"radius":21.506777,"depth":5564,"water":5228,"is_shaded":false,"larvae":[],"is_filled":false},{"at":{"x":1016.746,"y":385.66495},"radius":21.386839,"depth":5420,"water":5084,"is_shaded":false,"larvae":[],"is_filled":false},{"at":{"x":183.06387,"y":764.34924},"radius":21.268017,"depth":5046,"water":4710,"is_shaded":false,"larvae":[],"is_filled":false},{"at":{"x":1433.5696,"y":943.3124},"radius":21.15031,"depth":5651,"water":5315,"is_shaded":false,"larvae":[],"is_filled":false},{"at":{"x":1769.0776,"y":530.83496},"radius":21.03372,"depth":4380,"water":4044,"is_shaded":false,"larvae":[],"is_filled":false},{"at":{"x":705.6899,"y":197.88506},"radius":20.918243,"depth":4224,"water":3888,"is_shaded":false,"larvae":[],"is_filled":false},{"at":{"x":884.1222,"y":806.9318},"radius":20.803883,"depth":4974,"water":4638,"is_shaded":false,"larvae":[],"is_filled":false},{"at":{"x":155.27911,"y":471.27774},"radius":20.69064,"depth":5777,"water":5441,"is_shaded":false,"larvae":[],"is_filled":false},{"at":{"x":307.48267,"y":583.8838},"radius":20.578512,"depth":2789,"water":2453,"is_shaded":false,"larvae":[],"is_filled":false},{"at":{"x":964.9315,"y":829.422},"radius":20.467499,"depth":5672,"water":5336,"is_shaded":false,"larvae":[],"is_filled":false},{"at":{"x":304.3888,"y":1103.0228},"radius":20.357603,"depth":5390,"water":5054,"is_shaded":false,"larvae":[],"is_filled":false},{"at":{"x":1030.2,"y":713.472},"radius":20.248821,"depth":4998,"water":4662,"is_shaded":false,"larvae":[],"is_filled":false},{"at":{"x":100.62807,"y":240.73508},"radius":20.141157,"depth":3293,"water":2957,"is_shaded":false,"larvae":[],"is_filled":false},{"at":{"x":431.31668,"y":904.7378},"radius":20.034607,"depth":3011,"water":2675,"is_shaded":false,"larvae":[],"is_filled":false},{"at":{"x":471.14307,"y":956.43304},"radius":19.929174,"depth":3079,"water":2743,"is_shaded":false,"larvae":[],"is_filled":false},{"at":{"x":601.3605,"y":592.21173},"radius":19.824856,"depth":2329,"water":1993,"is_shaded":false,"larvae":[],"is_filled":false},{"at":{"x":1430.8733,"y":62.08186},"radius":19.721653,"depth":2135,"water":1799,"is_shaded":false,"larvae":[],"is_filled":false},{"at":{"x":1352.1497,"y":685.7103},"radius":19.619566,"depth":5290,"water":4954,"is_shaded":false,"larvae":[],"is_filled":false},{"at":{"x":1188.188,"y":701.67523},"radius":19.518597,"depth":5000,"water":4664,"is_shaded":false,"larvae":[],"is_filled":false},{"at":{"x":373.47495,"y":811.6787},"radius":19.41874,"depth":5676,"water":5340,"is_shaded":false,"larvae":[],"is_filled":false},{"at":{"x":631.8821,"y":920.35535},"radius":19.32,"depth":3327,"water":2991,"is_shaded":false,"larvae":[],"is_filled":false},{"at":{"x":1778.7737,"y":439.0968},"radius":19.222376,"depth":4823,"water":4487,"is_shaded":false,"larvae":[],"is_filled":false},{"at":{"x":570.79834,"y":491.04684},"radius":19.125868,"depth":4776,"water":4440,"is_shaded":false,"larvae":[],"is_filled":false},{"at":{"x":1781.261,"y":632.8607},"radius":19.030476,"depth":2311,"water":1975,"is_shaded":false,"larvae":[],"is_filled":false},{"at":{"x":64.72249,"y":333.00882},"radius":18.9362,"depth":2342,"water":2006,"is_shaded":false,"larvae":[],"is_filled":false},{"at":{"x":1529.5958,"y":310.47104},"radius":18.843037,"depth":6152,"water":5816,"is_shaded":false,"larvae":[],"is_filled":false},{"at":{"x":467.0911,"y":38.265438},"radius":18.750992,"depth":2627,"water":2291,"is_shaded":false,"larvae":[],"is_filled":false},{"at":{"x":1740.3289,"y":331.36942},"radius":18.660063,"depth":2286,"water":1950,"is_shaded":false,"larvae":[],"is_filled":false},{"at":{"x":1279.1106,"y":707.0943},"radius":18.570248,"depth":2960,"water":2624,"is_shaded":false,"larvae":[],"is_filled":false},{"at":{"x":442.7824,"y":554.8994},"radius":18.48155,"depth":3119,"water":2783,"is_shaded":false,"larvae":[],"is_filled":false},{"at":{"x":219.41309,"y":415.89508},"radius":18.393967,"depth":3441,"water":3105,"is_shaded":false,"larvae":[],"is_filled":false},{"at":{"x":1280.3628,"y":548.5467},"radius":18.3075,"depth":5422,"water":5086,"is_shaded":false,"larvae":[],"is_filled":false},{"at":{"x":1332.8586,"y":245.38959},"radius":18.222149,"depth":5275,"water":4939,"is_shaded":false,"larvae":[],"is_filled":false},{"at":{"x":315.96725,"y":273.82068},"radius":18.137913,"depth":3979,"water":3643,"is_shaded":false,"larvae":[],"is_filled":false},{"at":{"x":103.447754,"y":794.08765},"radius":18.054792,"depth":4585,"water":4249,"is_shaded":false,"larvae":[],"is_filled":false},{"at":{"x":1092.1812,"y":382.65964},"radius":17.97279,"depth":3695,"water":3359,"is_shaded":false,"larvae":[],"is_filled":false},{"at":{"x":1378.1471,"y":359.5764},"radius":17.891901,"depth":5131,"water":4795,"is_shaded":false,"larvae":[],"is_filled":false},{"at":{"x":1485.8745,"y":368.129},"radius":17.812128,"depth":3047,"water":2711,"is_shaded":false,"larvae":[],"is_filled":false},{"at":{"x":196.54297,"y":235.82408},"radius":17.73347,"depth":4564,"water":4228,"is_shaded":false,"larvae":[],"is_filled":false},{"at":{"x":993.67255,"y":898.88947},"radius":17.65593,"depth":4183,"water":3847,"is_shaded":false,"larvae":[],"is_filled":false},{"at":{"x":1284.9349,"y":925.37225},"radius":17.579504,"depth":3667,"water":3331,"is_shaded":false,"larvae":[],"is_filled":false},{"at":{"x":1025.379,"y":504.43375},"radius":17.504194,"depth":2284,"water":1948,"is_shaded":false,"larvae":[],"is_filled":false},{"at":{"x":1200.3691,"y":317.69492},"radius":17.43,"depth":3366,"water":3030,"is_shaded":false,"larvae":[],"is_filled":false},{"at":{"x":865.37354,"y":716.01196},"radius":17.356922,"depth":2098,"water":1762,"is_shaded":false,"larvae":[],"is_filled":false},{"at":{"x":599.9015,"y":328.02545},"radius":17.28496,"depth":5847,"water":5511,"is_shaded":false,"larvae":[],"is_filled":false},{"at":{"x":656.8687,"y":544.99365},"radius":17.214111,"depth":4022,"water":3686,"is_shaded":false,"larvae":[],"is_filled":false},{"at":{"x":1588.1722,"y":1056.3591},"radius":17.14438,"depth":4938,"water":4602,"is_shaded":false,"larvae":[],"is_filled":false},{"at":{"x":613.41895,"y":227.05768},"radius":17.075764,"depth":5652,"water":5316,"is_shaded":false,"larvae":[],"is_filled":false},{"at":{"x":246.51723,"y":288.90936},"radius":17.008265,"depth":4515,"water":4179,"is_shaded":false,"larvae":[],"is_filled":false},{"at":{"x":846.10724,"y":993.2541},"radius":16.94188,"depth":1958,"water":1622,"is_shaded":false,"larvae":[],"is_filled":false},{"at":{"x":1668.0437,"y":1074.1461},"radius":16.876612,"depth":3853,"water":3517,"is_shaded":false,"larvae":[],"is_filled":false},{"at":{"x":1705.4744,"y":1117.6791},"radius":16.812458,"depth":5230,"water":4894,"is_shaded":false,"larvae":[],"is_filled":false},{"at":{"x":867.3427,"y":571.48566},"radius":16.749422,"depth":2055,"water":1719,"is_shaded":false,"larvae":[],"is_filled":false},{"at":{"x":1747.5553,"y":923.6672},"radius":16.6875,"depth":4969,"water":4633,"is_shaded":false,"larvae":[],"is_filled":false},{"at":{"x":50.647438,"y":661.8614},"radius":16.626694,"depth":3233,"water":2897,"is_shaded":false,"larvae":[],"is_filled":false},{"at":{"x":109.81183,"y":987.9049},"radius":16.567005,"depth":1998,"water":1662,"is_shaded":false,"larvae":[],"is_filled":false},{"at":{"x":808.2656,"y":181.41847},"radius":16.50843,"depth":4004,"water":3668,"is_shaded":false,"larvae":[],"is_filled":false},{"at":{"x":1266.7926,"y":307.46677},"radius":16.450972,"depth":2292,"water":1956,"is_shaded":false,"larvae":[],"is_filled":false},{"at":{"x":363.7471,"y":1116.0051},"radius":16.394629,"depth":2584,"water":2248,"is_shaded":false,"larvae":[],"is_filled":false},{"at":{"x":66.90376,"y":1108.0405},"radius":16.339401,"depth":4698,"water":4362,"is_shaded":false,"larvae":[],"is_filled":false},{"at":{"x":1667.4689,"y":192.82175},"radius":16.28529,"depth":3069,"water":2733,"is_shaded":false,"larvae":[],"is_filled":false},{"at":{"x":63.339733,"y":52.1519},"radius":16.232292,"depth":3811,"water":3475,"is_shaded":false,"larvae":[],"is_filled":false},{"at":{"x":648.11475,"y":1123.316},"radius":16.180412,"depth":4729,"water":4393,"is_shaded":false,"larvae":[],"is_filled":false},{"at":{"x":1401.9011,"y":995.85065},"radius":16.129648,"depth":1878,"water":1542,"is_shaded":false,"larvae":[],"is_filled":false},{"at":{"x":545.96735,"y":947.7947},"radius":16.08,"depth":5225,"water":4889,"is_shaded":false,"larvae":[],"is_filled":false},{"at":{"x":713.9005,"y":1099.914},"radius":16.031467,"depth":5659,"water":5323,"is_shaded":false,"larvae":[],"is_filled":false},{"at":{"x":1710.2163,"y":503.3608},"radius":15.98405,"depth":3153,"water":2817,"is_shaded":false,"larvae":[],"is_filled":false},{"at":{"x":240.86153,"y":81.367294},"radius":15.937748,"depth":4307,"water":3971,"is_shaded":false,"larvae":[],"is_filled":false},{"at":{"x":770.0876,"y":718.05206},"radius":15.892562,"depth":2963,"water":2627,"is_shaded":false,"larvae":[],"is_filled":false},{"at":{"x":230.79666,"y":838.3591},"radius":15.848492,"depth":4559,"water":4223,"is_shaded":false,"larvae":[],"is_filled":false},{"at":{"x":1451.6201,"y":321.68808},"radius":15.805537,"depth":2297,"water":1961,"is_shaded":false,"larvae":[],"is_filled":false},{"at":{"x":1638.2384,"y":468.14398},"radius":15.763699,"depth":2616,"water":2280,"is_shaded":false,"larvae":[],"is_filled":false},{"at":{"x":390.43503,"y":583.25024},"radius":15.722976,"depth":3106,"water":2770,"is_shaded":false,"larvae":[],"is_filled":false},{"at":{"x":175.64552,"y":560.13153},"radius":15.683368,"depth":2310,"water":1974,"is_shaded":false,"larvae":[],"is_filled":false},{"at":{"x":936.8752,"y":1102.4963},"radius":15.644876,"depth":3687,"water":3351,"is_shaded":false,"larvae":[],"is_filled":false},{"at":{"x":1429.3044,"y":600.98834},"radius":15.6075,"depth":5136,"water":4800,"is_shaded":false,"larvae":[],"is_filled":false},{"at":{"x":581.5946,"y":685.1063},"radius":15.571239,"depth":2991,"water":2655,"is_shaded":false,"larvae":[],"is_filled":false},{"at":{"x":292.07138,"y":123.98269},"radius":15.536095,"depth":2448,"water":2112,"is_shaded":false,"larvae":[],"is_filled":false},{"at":{"x":1321.0189,"y":333.79202},"radius":15.502066,"depth":3134,"water":2798,"is_shaded":false,"larvae":[],"is_filled":false},{"at":{"x":1481.3627,"y":89.35481},"radius":15.469152,"depth":2719,"water":2383,"is_shaded":false,"larvae":[],"is_filled":false},{"at":{"x":1743.8218,"y":866.2946},"radius":15.437355,"depth":3597,"water":3261,"is_shaded":false,"larvae":[],"is_filled":false},{"at":{"x":933.1286,"y":313.1892},"radius":15.406673,"depth":5166,"water":4830,"is_shaded":false,"larvae":[],"is_filled":false},{"at":{"x":1714.7269,"y":813.3123},"radius":15.377108,"depth":3117,"water":2781,"is_shaded":false,"larvae":[],"is_filled":false},{"at":{"x":67.01552,"y":612.0919},"radius":15.348657,"depth":2864,"water":2528,"is_shaded":false,"larvae":[],"is_filled":false},{"at":{"x":1049.9171,"y":630.05475},"radius":15.321322,"depth":2279,"water":1943,"is_shaded":false,"larvae":[],"is_filled":false},{"at":{"x":983.9841,"y":667.38885},"radius":15.295103,"depth":3791,"water":3455,"is_shaded":false,"larvae":[],"is_filled":false},{"at":{"x":1814.817,"y":918.3511},"radius":15.27,"depth":3359,"water":3023,"is_shaded":false,"larvae":[],"is_filled":false},{"at":{"x":314.49075,"y":970.4909},"radius":15.246013,"depth":4710,"water":4374,"is_shaded":false,"larvae":[],"is_filled":false},{"at":{"x":1674.7971,"y":707.65857},"radius":15.223141,"depth":5008,"water":4672,"is_shaded":false,"larvae":[],"is_filled":false},{"at":{"x":1231.3195,"y":921.16846},"radius":15.201385,"depth":2404,"water":2068,"is_shaded":false,"larvae":[],"is_filled":false},{"at":{"x":652.2618,"y":1071.3177},"radius":15.180744,"depth":5269,"water":4933,"is_shaded":false,"larvae":[],"is_filled":false},{"at":{"x":1302.3445,"y":187.9697},"radius":15.161219,"depth":4197,"water":3861,"is_shaded":false,"larvae":[],"is_filled":false},{"at":{"x":1078.2618,"y":175.26955},"radius":15.14281,"depth":1783,"water":1447,"is_shaded":false,"larvae":[],"is_filled":false},{"at":{"x":338.7037,"y":468.41644},"radius":15.125517,"depth":4634,"water":4298,"is_shaded":false,"larvae":[],"is_filled":false},{"at":{"x":38.84536,"y":387.84717},"radius":15.109339,"depth":3311,"water":2975,"is_shaded":false,"larvae":[],"is_filled":false},{"at":{"x":668.04956,"y":787.3195},"radius":15.094276,"depth":5471,"water":5135,"is_shaded":false,"larvae":[],"is_filled":false},{"at":{"x":1397.9175,"y":238.1379},"radius":15.080331,"depth":3009,"water":2673,"is_shaded":false,"larvae":[],"is_filled":false},{"at":{"x":29.836855,"y":264.4962},"radius":15.0675,"depth":2673,"water":2337,"is_shaded":false,"larvae":[],"is_filled":false},{"at":{"x":344.2561,"y":162.93248},"radius":15.055785,"depth":5782,"water":5446,"is_shaded":false,"larvae":[],"is_filled":false},{"at":{"x":270.9026,"y":1036.3018},"radius":15.045186,"depth":4135,"water":3799,"is_shaded":false,"larvae":[],"is_filled":false},{"at":{"x":575.6693,"y":1057.18},"radius":15.035703,"depth":4113,"water":3777,"is_shaded":false,"larvae":[],"is_filled":false},{"at":{"x":1710.6415,"y":637.62946},"radius":15.027335,"depth":4539,"water":4203,"is_shaded":false,"larvae":[],"is_filled":false},{"at":{"x":1248.7902,"y":220.81744},"radius":15.020082,"depth":2445,"water":2109,"is_shaded":false,"larvae":[],"is_filled":false},{"at":{"x":491.3986,"y":842.8192},"radius":15.013947,"depth":3372,"water":3036,"is_shaded":false,"larvae":[],"is_filled":false},{"at":{"x":801.0579,"y":568.056},"radius":15.008925,"depth":5354,"water":5018,"is_shaded":false,"larvae":[],"is_filled":false},{"at":{"x":33.84034,"y":484.88297},"radius":15.005021,"depth":5876,"water":5540,"is_shaded":false,"larvae":[],"is_filled":false},{"at":{"x":863.72253,"y":37.577927},"radius":15.002232,"depth":4873,"water":4537,"is_shaded":false,"larvae":[],"is_filled":false},{"at":{"x":1526.3154,"y":44.78787},"radius":15.000558,"depth":3402,"water":3066,"is_shaded":false,"larvae":[],"is_filled":false}],"nursery":{"ledger":{"mothers":[[0,{"name":"Alba","family":"wary","carried":47,"eggs":{"unlaid":0,"developing":47,"eaten":0,"dried":0,"starved":0,"grown":0},"finds":[{"puddle":68,"larvae":0,"tadpoles":0,"room":76,"dry_risk":0},{"puddle":213,"larvae":0,"tadpoles":0,"room":22,"dry_risk":0},{"puddle":200,"larvae":0,"tadpoles":0,"room":22,"dry_risk":0}],"nests":[{"puddle":68,"laid":47,"developing":47,"grown":0}],"found_gone":[]}],[1,{"name":"Bruma","family":"wary","carried":54,"eggs":{"unlaid":0,"developing":54,"eaten":0,"dried":0,"starved":0,"grown":0},"finds":[{"puddle":175,"larvae":0,"tadpoles":0,"room":24,"dry_risk":95},{"puddle":115,"larvae":0,"tadpoles":0,"room":43,"dry_risk":0},{"puddle":15,"larvae":0,"tadpoles":0,"room":143,"dry_risk":0}],"nests":[{"puddle":15,"laid":54,"developing":54,"grown":0}],"found_gone":[]}],[2,{"name":"Cala","family":"wary","carried":54,"eggs":{"unlaid":0,"developing":54,"eaten":0,"dried":0,"starved":0,"grown":0},"finds":[{"puddle":172,"larvae":0,"tadpoles":0,"room":25,"dry_risk":33},{"puddle":92,"larvae":0,"tadpoles":0,"room":56,"dry_risk":0},{"puddle":65,"larvae":0,"tadpoles":0,"room":78,"dry_risk":0}],"nests":[{"puddle":65,"laid":54,"developing":54,"grown":0}],"found_gone":[]}],[3,{"name":"Dalia","family":"wary","carried":56,"eggs":{"unlaid":0,"developing":56,"eaten":0,"dried":0,"starved":0,"grown":0},"finds":[{"puddle":125,"larvae":0,"tadpoles":0,"room":39,"dry_risk":27},{"puddle":131,"larvae":0,"tadpoles":0,"room":37,"dry_risk":0},{"puddle":95,"larvae":0,"tadpoles":0,"room":55,"dry_risk":0}],"nests":[{"puddle":95,"laid":56,"developing":56,"grown":0}],"found_gone":[]}],[4,{"name":"Elma","family":"wary","carried":48,"eggs":{"unlaid":0,"developing":48,"eaten":0,"dried":0,"starved":0,"grown":0},"finds":[{"puddle":128,"larvae":0,"tadpoles":0,"room":38,"dry_risk":84},{"puddle":191,"larvae":0,"tadpoles":0,"room":23,"dry_risk":37},{"puddle":219,"larvae":0,"tadpoles":58,"room":21,"dry_risk":27},{"puddle":83,"larvae":0,"tadpoles":0,"room":63,"dry_risk":23}],"nests":[{"puddle":83,"laid":48,"developing":48,"grown":0}],"found_gone":[]}],[5,{"name":"Flora","family":"wary","carried":63,"eggs":{"unlaid":0,"developing":63,"eaten":0,"dried":0,"starved":0,"grown":0},"finds":[{"puddle":215,"larvae":0,"tadpoles":0,"room":21,"dry_risk":27},{"puddle":62,"larvae":0,"tadpoles":0,"room":82,"dry_risk":0},{"puddle":131,"larvae":0,"tadpoles":0,"room":36,"dry_risk":0}],"nests":[{"puddle":62,"laid":63,"developing":63,"grown":0}],"found_gone":[]}],[6,{"name":"Gala","family":"wary","carried":56,"eggs":{"unlaid":0,"developing":56,"eaten":0,"dried":0,"starved":0,"grown":0},"finds":[{"puddle":208,"larvae":0,"tadpoles":0,"room":22,"dry_risk":33},{"puddle":144,"larvae":0,"tadpoles":0,"room":32,"dry_risk":0},{"puddle":190,"larvae":0,"tadpoles":0,"room":23,"dry_risk":37}],"nests":[{"puddle":144,"laid":41,"developing":41,"grown":0},{"puddle":208,"laid":15,"developing":15,"grown":0}],"found_gone":[]}],[7,{"name":"Hiedra","family":"wary","carried":46,"eggs":{"unlaid":46,"developing":0,"eaten":0,"dried":0,"starved":0,"grown":0},"finds":[{"puddle":161,"larvae":0,"tadpoles":0,"room":26,"dry_risk":95},{"puddle":11,"larvae":0,"tadpoles":85,"room":150,"dry_risk":0},{"puddle":36,"larvae":0,"tadpoles":49,"room":110,"dry_risk":27},{"puddle":59,"larvae":0,"tadpoles":47,"room":83,"dry_risk":0}],"nests":[],"found_gone":[]}],[8,{"name":"Iris","family":"wary","carried":49,"eggs":{"unlaid":0,"developing":49,"eaten":0,"dried":0,"starved":0,"grown":0},"finds":[{"puddle":176,"larvae":0,"tadpoles":0,"room":25,"dry_risk":0},{"puddle":101,"larvae":0,"tadpoles":0,"room":52,"dry_risk":3},{"puddle":126,"larvae":0,"tadpoles":0,"room":39,"dry_risk":27}],"nests":[{"puddle":101,"laid":49,"developing":49,"grown":0}],"found_gone":[]}],[9,{"name":"Jara","family":"wary","carried":58,"eggs":{"unlaid":0,"developing":58,"eaten":0,"dried":0,"starved":0,"grown":0},"finds":[{"puddle":62,"larvae":0,"tadpoles":63,"room":81,"dry_risk":0},{"puddle":14,"larvae":0,"tadpoles":0,"room":144,"dry_risk":0},{"puddle":98,"larvae":0,"tadpoles":50,"room":52,"dry_risk":0}],"nests":[{"puddle":14,"laid":58,"developing":58,"grown":0}],"found_gone":[]}],[10,{"name":"Kira","family":"wary","carried":55,"eggs":{"unlaid":0,"developing":55,"eaten":0,"dried":0,"starved":0,"grown":0},"finds":[{"puddle":217,"larvae":0,"tadpoles":0,"room":22,"dry_risk":0},{"puddle":37,"larvae":0,"tadpoles":0,"room":112,"dry_risk":0},{"puddle":195,"larvae":0,"tadpoles":0,"room":22,"dry_risk":37}],"nests":[{"puddle":37,"laid":55,"developing":55,"grown":0}],"found_gone":[]}],[11,{"name":"Luna","family":"wary","carried":60,"eggs":{"unlaid":0,"developing":60,"eaten":0,"dried":0,"starved":0,"grown":0},"finds":[{"puddle":202,"larvae":0,"tadpoles":0,"room":22,"dry_risk":0},{"puddle":177,"larvae":0,"tadpoles":0,"room":25,"dry_risk":0},{"puddle":11,"larvae":0,"tadpoles":0,"room":152,"dry_risk":0}],"nests":[{"puddle":11,"laid":60,"developing":60,"grown":0}],"found_gone":[]}],[60,{"name":"Malva","family":"loner","carried":50,"eggs":{"unlaid":0,"developing":50,"eaten":0,"dried":0,"starved":0,"grown":0},"finds":[{"puddle":38,"larvae":0,"tadpoles":16,"room":109,"dry_risk":16},{"puddle":188,"larvae":0,"tadpoles":0,"room":23,"dry_risk":37},{"puddle":98,"larvae":0,"tadpoles":0,"room":53,"dry_risk":0}],"nests":[{"puddle":98,"laid":50,"developing":50,"grown":0}],"found_gone":[]}],[61,{"name":"Nube","family":"loner","carried":63,"eggs":{"unlaid":0,"developing":63,"eaten":0,"dried":0,"starved":0,"grown":0},"finds":[{"puddle":65,"larvae":0,"tadpoles":0,"room":79,"dry_risk":0},{"puddle":92,"larvae":0,"tadpoles":0,"room":56,"dry_risk":0},{"puddle":172,"larvae":0,"tadpoles":0,"room":25,"dry_risk":40}],"nests":[{"puddle":65,"laid":63,"developing":63,"grown":0}],"found_gone":[]}],[62,{"name":"Oliva","family":"loner","carried":59,"eggs":{"unlaid":0,"developing":59,"eaten":0,"dried":0,"starved":0,"grown":0},"finds":[{"puddle":179,"larvae":0,"tadpoles":0,"room":24,"dry_risk":13},{"puddle":87,"larvae":0,"tadpoles":0,"room":59,"dry_risk":40},{"puddle":33,"larvae":0,"tadpoles":0,"room":114,"dry_risk":33}],"nests":[{"puddle":179,"laid":21,"developing":21,"grown":0},{"puddle":33,"laid":38,"developing":38,"grown":0}],"found_gone":[]}],[63,{"name":"Perla","family":"loner","carried":56,"eggs":{"unlaid":0,"developing":56,"eaten":0,"dried":0,"starved":0,"grown":0},"finds":[{"puddle":206,"larvae":0,"tadpoles":0,"room":22,"dry_risk":20},{"puddle":217,"larvae":0,"tadpoles":0,"room":22,"dry_risk":0},{"puddle":37,"larvae":0,"tadpoles":0,"room":111,"dry_risk":0}],"nests":[{"puddle":37,"laid":56,"developing":56,"grown":0}],"found_gone":[]}],[64,{"name":"Quina","family":"loner","carried":62,"eggs":{"unlaid":62,"developing":0,"eaten":0,"dried":0,"starved":0,"grown":0},"finds":[{"puddle":174,"larvae":0,"tadpoles":20,"room":25,"dry_risk":0},{"puddle":202,"larvae":0,"tadpoles":14,"room":22,"dry_risk":0},{"puddle":212,"larvae":0,"tadpoles":20,"room":21,"dry_risk":30},{"puddle":55,"larvae":0,"tadpoles":20,"room":86,"dry_risk":44},{"puddle":132,"larvae":0,"tadpoles":32,"room":35,"dry_risk":50}],"nests":[],"found_gone":[]}],[65,{"name":"Rosa","family":"loner","carried":57,"eggs":{"unlaid":0,"developing":57,"eaten":0,"dried":0,"starved":0,"grown":0},"finds":[{"puddle":136,"larvae":0,"tadpoles":0,"room":34,"dry_risk":71},{"puddle":209,"larvae":0,"tadpoles":0,"room":22,"dry_risk":40},{"puddle":124,"larvae":0,"tadpoles":0,"room":39,"dry_risk":30}],"nests":[{"puddle":124,"laid":35,"developing":35,"grown":0},{"puddle":209,"laid":22,"developing":22,"grown":0}],"found_gone":[]}],[66,{"name":"Selva","family":"loner","carried":49,"eggs":{"unlaid":0,"developing":49,"eaten":0,"dried":0,"starved":0,"grown":0},"finds":[{"puddle":161,"larvae":0,"tadpoles":0,"room":28,"dry_risk":81},{"puddle":100,"larvae":0,"tadpoles":20,"room":52,"dry_risk":0},{"puddle":36,"larvae":0,"tadpoles":0,"room":113,"dry_risk":3}],"nests":[{"puddle":36,"laid":49,"developing":49,"grown":0}],"found_gone":[]}],[67,{"name":"Tila","family":"loner","carried":57,"eggs":{"unlaid":0,"developing":57,"eaten":0,"dried":0,"starved":0,"grown":0},"finds":[{"puddle":67,"larvae":0,"tadpoles":0,"room":76,"dry_risk":0},{"puddle":45,"larvae":0,"tadpoles":0,"room":100,"dry_risk":0},{"puddle":141,"larvae":0,"tadpoles":20,"room":32,"dry_risk":44}],"nests":[{"puddle":45,"laid":57,"developing":57,"grown":0}],"found_gone":[]}],[68,{"name":"Uva","family":"loner","carried":50,"eggs":{"unlaid":0,"developing":50,"eaten":0,"dried":0,"starved":0,"grown":0},"finds":[{"puddle":47,"larvae":0,"tadpoles":0,"room":98,"dry_risk":0},{"puddle":201,"larvae":0,"tadpoles":0,"room":21,"dry_risk":81},{"puddle":152,"larvae":0,"tadpoles":0,"room":29,"dry_risk":40}],"nests":[{"puddle":47,"laid":50,"developing":50,"grown":0}],"found_gone":[]}],[69,{"name":"Vega","family":"loner","carried":52,"eggs":{"unlaid":0,"developing":52,"eaten":0,"dried":0,"starved":0,"grown":0},"finds":[{"puddle":154,"larvae":0,"tadpoles":0,"room":29,"dry_risk":23},{"puddle":169,"larvae":0,"tadpoles":0,"room":26,"dry_risk":81},{"puddle":190,"larvae":0,"tadpoles":0,"room":23,"dry_risk":37}],"nests":[{"puddle":154,"laid":26,"developing":26,"grown":0},{"puddle":190,"laid":26,"developing":26,"grown":0}],"found_gone":[]}],[70,{"name":"Willa","family":"loner","carried":50,"eggs":{"unlaid":0,"developing":50,"eaten":0,"dried":0,"starved":0,"grown":0},"finds":[{"puddle":54,"larvae":0,"tadpoles":0,"room":90,"dry_risk":0},{"puddle":154,"larvae":0,"tadpoles":26,"room":29,"dry_risk":33},{"puddle":169,"larvae":0,"tadpoles":0,"room":25,"dry_risk":91}],"nests":[{"puddle":54,"laid":50,"developing":50,"grown":0}],"found_gone":[]}],[71,{"name":"Xana","family":"loner","carried":58,"eggs":{"unlaid":0,"developing":58,"eaten":0,"dried":0,"starved":0,"grown":0},"finds":[{"puddle":99,"larvae":0,"tadpoles":0,"room":52,"dry_risk":27},{"puddle":203,"larvae":0,"tadpoles":0,"room":22,"dry_risk":20},{"puddle":144,"larvae":0,"tadpoles":41,"room":32,"dry_risk":0}],"nests":[{"puddle":203,"laid":19,"developing":19,"grown":0},{"puddle":99,"laid":39,"developing":39,"grown":0}],"found_gone":[]}],[120,{"name":"Yuca","family":"prudent","carried":64,"eggs":{"unlaid":0,"developing":64,"eaten":0,"dried":0,"starved":0,"grown":0},"finds":[{"puddle":170,"larvae":0,"tadpoles":0,"room":25,"dry_risk":54},{"puddle":122,"larvae":0,"tadpoles":0,"room":40,"dry_risk":0},{"puddle":211,"larvae":0,"tadpoles":0,"room":21,"dry_risk":27},{"puddle":89,"larvae":0,"tadpoles":0,"room":58,"dry_risk":0}],"nests":[{"puddle":122,"laid":52,"developing":52,"grown":0},{"puddle":89,"laid":12,"developing":12,"grown":0}],"found_gone":[]}],[121,{"name":"Zarza","family":"prudent","carried":65,"eggs":{"unlaid":0,"developing":65,"eaten":0,"dried":0,"starved":0,"grown":0},"finds":[{"puddle":82,"larvae":0,"tadpoles":0,"room":65,"dry_risk":0},{"puddle":83,"larvae":0,"tadpoles":0,"room":63,"dry_risk":16},{"puddle":111,"larvae":0,"tadpoles":0,"room":46,"dry_risk":0}],"nests":[{"puddle":82,"laid":65,"developing":65,"grown":0}],"found_gone":[]}],[122,{"name":"Brisa","family":"prudent","carried":47,"eggs":{"unlaid":0,"developing":47,"eaten":0,"dried":0,"starved":0,"grown":0},"finds":[{"puddle":161,"larvae":0,"tadpoles":0,"room":26,"dry_risk":95},{"puddle":100,"larvae":0,"tadpoles":20,"room":51,"dry_risk":0},{"puddle":59,"larvae":0,"tadpoles":0,"room":83,"dry_risk":0}],"nests":[{"puddle":59,"laid":47,"developing":47,"grown":0}],"found_gone":[]}],[123,{"name":"Ceiba","family":"prudent","carried":57,"eggs":{"unlaid":0,"developing":57,"eaten":0,"dried":0,"starved":0,"grown":0},"finds":[{"puddle":108,"larvae":0,"tadpoles":0,"room":47,"dry_risk":13},{"puddle":47,"larvae":0,"tadpoles":0,"room":99,"dry_risk":0},{"puddle":32,"larvae":0,"tadpoles":0,"room":119,"dry_risk":0}],"nests":[{"puddle":32,"laid":57,"developing":57,"grown":0}],"found_gone":[]}],[124,{"name":"Duna","family":"prudent","carried":54,"eggs":{"unlaid":0,"developing":54,"eaten":0,"dried":0,"starved":0,"grown":0},"finds":[{"puddle":172,"larvae":0,"tadpoles":0,"room":25,"dry_risk":40},{"puddle":92,"larvae":0,"tadpoles":0,"room":56,"dry_risk":0},{"puddle":111,"larvae":0,"tadpoles":0,"room":45,"dry_risk":0}],"nests":[{"puddle":92,"laid":54,"developing":54,"grown":0}],"found_gone":[]}],[125,{"name":"Gota","family":"prudent","carried":61,"eggs":{"unlaid":0,"developing":61,"eaten":0,"dried":0,"starved":0,"grown":0},"finds":[{"puddle":25,"larvae":0,"tadpoles":0,"room":129,"dry_risk":0},{"puddle":85,"larvae":0,"tadpoles":0,"room":60,"dry_risk":47},{"puddle":113,"larvae":0,"tadpoles":0,"room":44,"dry_risk":0}],"nests":[{"puddle":25,"laid":61,"developing":61,"grown":0}],"found_gone":[]}],[126,{"name":"Lima","family":"prudent","carried":46,"eggs":{"unlaid":0,"developing":46,"eaten":0,"dried":0,"starved":0,"grown":0},"finds":[{"puddle":63,"larvae":0,"tadpoles":67,"room":81,"dry_risk":0},{"puddle":17,"larvae":0,"tadpoles":0,"room":140,"dry_risk":0},{"puddle":214,"larvae":0,"tadpoles":0,"room":21,"dry_risk":78}],"nests":[{"puddle":17,"laid":46,"developing":46,"grown":0}],"found_gone":[]}],[127,{"name":"Menta","family":"prudent","carried":57,"eggs":{"unlaid":0,"developing":57,"eaten":0,"dried":0,"starved":0,"grown":0},"finds":[{"puddle":77,"larvae":0,"tadpoles":0,"room":67,"dry_risk":16},{"puddle":47,"larvae":0,"tadpoles":0,"room":98,"dry_risk":0},{"puddle":152,"larvae":0,"tadpoles":0,"room":29,"dry_risk":40}],"nests":[{"puddle":47,"laid":57,"developing":57,"grown":0}],"found_gone":[]}],[128,{"name":"Nuez","family":"prudent","carried":64,"eggs":{"unlaid":0,"developing":64,"eaten":0,"dried":0,"starved":0,"grown":0},"finds":[{"puddle":129,"larvae":0,"tadpoles":20,"room":37,"dry_risk":0},{"puddle":75,"larvae":0,"tadpoles":0,"room":69,"dry_risk":33},{"puddle":35,"larvae":0,"tadpoles":20,"room":114,"dry_risk":0}],"nests":[{"puddle":35,"laid":64,"developing":64,"grown":0}],"found_gone":[]}],[129,{"name":"Ola","family":"prudent","carried":57,"eggs":{"unlaid":0,"developing":57,"eaten":0,"dried":0,"starved":0,"grown":0},"finds":[{"puddle":188,"larvae":0,"tadpoles":0,"room":23,"dry_risk":27},{"puddle":105,"larvae":0,"tadpoles":0,"room":49,"dry_risk":0},{"puddle":215,"larvae":0,"tadpoles":0,"room":22,"dry_risk":27}],"nests":[{"puddle":105,"laid":57,"developing":57,"grown":0}],"found_gone":[]}],[130,{"name":"Palma","family":"prudent","carried":51,"eggs":{"unlaid":19,"developing":32,"eaten":0,"dried":0,"starved":0,"grown":0},"finds":[{"puddle":132,"larvae":0,"tadpoles":20,"room":36,"dry_risk":33},{"puddle":55,"larvae":0,"tadpoles":0,"room":87,"dry_risk":33},{"puddle":176,"larvae":0,"tadpoles":0,"room":25,"dry_risk":0},{"puddle":101,"larvae":0,"tadpoles":49,"room":50,"dry_risk":30},{"puddle":126,"larvae":0,"tadpoles":0,"room":37,"dry_risk":54}],"nests":[{"puddle":176,"laid":32,"developing":32,"grown":0}],"found_gone":[]}],[131,{"name":"Ruda","family":"prudent","carried":49,"eggs":{"unlaid":0,"developing":49,"eaten":0,"dried":0,"starved":0,"grown":0},"finds":[{"puddle":168,"larvae":0,"tadpoles":0,"room":27,"dry_risk":3},{"puddle":16,"larvae":0,"tadpoles":0,"room":144,"dry_risk":3},{"puddle":43,"larvae":0,"tadpoles":20,"room":104,"dry_risk":0}],"nests":[{"puddle":16,"laid":49,"developing":49,"grown":0}],"found_gone":[]}],[180,{"name":"Sol","family":"hedger","carried":55,"eggs":{"unlaid":0,"developing":55,"eaten":0,"dried":0,"starved":0,"grown":0},"finds":[{"puddle":76,"larvae":0,"tadpoles":0,"room":69,"dry_risk":0},{"puddle":158,"larvae":0,"tadpoles":0,"room":28,"dry_risk":0},{"puddle":162,"larvae":0,"tadpoles":20,"room":27,"dry_risk":30}],"nests":[{"puddle":76,"laid":20,"developing":20,"grown":0},{"puddle":158,"laid":20,"developing":20,"grown":0},{"puddle":162,"laid":15,"developing":15,"grown":0}],"found_gone":[]}],[181,{"name":"Abril","family":"hedger","carried":52,"eggs":{"unlaid":0,"developing":52,"eaten":0,"dried":0,"starved":0,"grown":0},"finds":[{"puddle":72,"larvae":0,"tadpoles":0,"room":72,"dry_risk":10},{"puddle":1,"larvae":0,"tadpoles":0,"room":171,"dry_risk":0},{"puddle":132,"larvae":0,"tadpoles":20,"room":35,"dry_risk":40}],"nests":[{"puddle":72,"laid":20,"developing":20,"grown":0},{"puddle":1,"laid":20,"developing":20,"grown":0},{"puddle":132,"laid":12,"developing":12,"grown":0}],"found_gone":[]}],[182,{"name":"Laia","family":"hedger","carried":45,"eggs":{"unlaid":0,"developing":45,"eaten":0,"dried":0,"starved":0,"grown":0},"finds":[{"puddle":141,"larvae":0,"tadpoles":0,"room":33,"dry_risk":33},{"puddle":67,"larvae":0,"tadpoles":0,"room":76,"dry_risk":0}],"nests":[{"puddle":141,"laid":20,"developing":20,"grown":0},{"puddle":67,"laid":25,"developing":25,"grown":0}],"found_gone":[]}],[183,{"name":"Mabel","family":"hedger","carried":56,"eggs":{"unlaid":0,"developing":56,"eaten":0,"dried":0,"starved":0,"grown":0},"finds":[{"puddle":163,"larvae":0,"tadpoles":0,"room":28,"dry_risk":0},{"puddle":162,"larvae":0,"tadpoles":0,"room":28,"dry_risk":13},{"puddle":94,"larvae":0,"tadpoles":0,"room":55,"dry_risk":0}],"nests":[{"puddle":163,"laid":20,"developing":20,"grown":0},{"puddle":162,"laid":20,"developing":20,"grown":0},{"puddle":94,"laid":16,"developing":16,"grown":0}],"found_gone":[]}],[184,{"name":"Bea","family":"hedger","carried":62,"eggs":{"unlaid":0,"developing":62,"eaten":0,"dried":0,"starved":0,"grown":0},"finds":[{"puddle":168,"larvae":0,"tadpoles":0,"room":26,"dry_risk":6},{"puddle":78,"larvae":0,"tadpoles":0,"room":67,"dry_risk":0},{"puddle":16,"larvae":0,"tadpoles":49,"room":141,"dry_risk":20}],"nests":[{"puddle":168,"laid":20,"developing":20,"grown":0},{"puddle":78,"laid":20,"developing":20,"grown":0},{"puddle":16,"laid":22,"developing":22,"grown":0}],"found_gone":[]}],[185,{"name":"Carla","family":"hedger","carried":60,"eggs":{"unlaid":0,"developing":60,"eaten":0,"dried":0,"starved":0,"grown":0},"finds":[{"puddle":129,"larvae":0,"tadpoles":0,"room":38,"dry_risk":0},{"puddle":140,"larvae":0,"tadpoles":0,"room":33,"dry_risk":33},{"puddle":110,"larvae":0,"tadpoles":0,"room":44,"dry_risk":81}],"nests":[{"puddle":129,"laid":20,"developing":20,"grown":0},{"puddle":140,"laid":20,"developing":20,"grown":0},{"puddle":110,"laid":20,"developing":20,"grown":0}],"found_gone":[]}],[186,{"name":"Rama","family":"hedger","carried":48,"eggs":{"unlaid":0,"developing":48,"eaten":0,"dried":0,"starved":0,"grown":0},"finds":[{"puddle":151,"larvae":0,"tadpoles":0,"room":30,"dry_risk":0},{"puddle":121,"larvae":0,"tadpoles":0,"room":41,"dry_risk":0}],"nests":[{"puddle":151,"laid":20,"developing":20,"grown":0},{"puddle":121,"laid":28,"developing":28,"grown":0}],"found_gone":[]}],[187,{"name":"Eda","family":"hedger","carried":54,"eggs":{"unlaid":0,"developing":54,"eaten":0,"dried":0,"starved":0,"grown":0},"finds":[{"puddle":212,"larvae":0,"tadpoles":0,"room":22,"dry_risk":6},{"puddle":174,"larvae":0,"tadpoles":0,"room":25,"dry_risk":0},{"puddle":202,"larvae":0,"tadpoles":0,"room":22,"dry_risk":0}],"nests":[{"puddle":212,"laid":20,"developing":20,"grown":0},{"puddle":174,"laid":20,"developing":20,"grown":0},{"puddle":202,"laid":14,"developing":14,"grown":0}],"found_gone":[]}],[188,{"name":"Nadia","family":"hedger","carried":57,"eggs":{"unlaid":0,"developing":57,"eaten":0,"dried":0,"starved":0,"grown":0},"finds":[{"puddle":132,"larvae":0,"tadpoles":0,"room":36,"dry_risk":30},{"puddle":55,"larvae":0,"tadpoles":0,"room":87,"dry_risk":33},{"puddle":212,"larvae":0,"tadpoles":20,"room":21,"dry_risk":30},{"puddle":101,"larvae":0,"tadpoles":49,"room":50,"dry_risk":33}],"nests":[{"puddle":132,"laid":20,"developing":20,"grown":0},{"puddle":55,"laid":20,"developing":20,"grown":0},{"puddle":212,"laid":17,"developing":17,"grown":0}],"found_gone":[]}],[189,{"name":"Pansy","family":"hedger","carried":57,"eggs":{"unlaid":0,"developing":57,"eaten":0,"dried":0,"starved":0,"grown":0},"finds":[{"puddle":43,"larvae":0,"tadpoles":0,"room":104,"dry_risk":0},{"puddle":103,"larvae":0,"tadpoles":0,"room":50,"dry_risk":0},{"puddle":117,"larvae":0,"tadpoles":0,"room":42,"dry_risk":16}],"nests":[{"puddle":43,"laid":20,"developing":20,"grown":0},{"puddle":103,"laid":20,"developing":20,"grown":0},{"puddle":117,"laid":17,"developing":17,"grown":0}],"found_gone":[]}],[190,{"name":"Sabia","family":"hedger","carried":58,"eggs":{"unlaid":0,"developing":58,"eaten":0,"dried":0,"starved":0,"grown":0},"finds":[{"puddle":35,"larvae":0,"tadpoles":0,"room":115,"dry_risk":0},{"puddle":80,"larvae":0,"tadpoles":0,"room":65,"dry_risk":33},{"puddle":106,"larvae":0,"tadpoles":0,"room":47,"dry_risk":16}],"nests":[{"puddle":35,"laid":20,"developing":20,"grown":0},{"puddle":80,"laid":20,"developing":20,"grown":0},{"puddle":106,"laid":18,"developing":18,"grown":0}],"found_gone":[]}],[191,{"name":"Daisy","family":"hedger","carried":65,"eggs":{"unlaid":0,"developing":65,"eaten":0,"dried":0,"starved":0,"grown":0},"finds":[{"puddle":100,"larvae":0,"tadpoles":0,"room":52,"dry_risk":0},{"puddle":177,"larvae":0,"tadpoles":0,"room":25,"dry_risk":0},{"puddle":11,"larvae":0,"tadpoles":60,"room":151,"dry_risk":0}],"nests":[{"puddle":100,"laid":20,"developing":20,"grown":0},{"puddle":177,"laid":20,"developing":20,"grown":0},{"puddle":11,"laid":25,"developing":25,"grown":0}],"found_gone":[]}],[240,{"name":"Hada","family":"hasty","carried":73,"eggs":{"unlaid":0,"developing":73,"eaten":0,"dried":0,"starved":0,"grown":0},"finds":[{"puddle":124,"larvae":0,"tadpoles":35,"room":39,"dry_risk":33},{"puddle":150,"larvae":0,"tadpoles":0,"room":30,"dry_risk":3}],"nests":[{"puddle":124,"laid":62,"developing":62,"grown":0},{"puddle":150,"laid":11,"developing":11,"grown":0}],"found_gone":[]}],[241,{"name":"Ida","family":"hasty","carried":63,"eggs":{"unlaid":0,"developing":63,"eaten":0,"dried":0,"starved":0,"grown":0},"finds":[{"puddle":3,"larvae":0,"tadpoles":0,"room":168,"dry_risk":0}],"nests":[{"puddle":3,"laid":63,"developing":63,"grown":0}],"found_gone":[]}],[242,{"name":"Talia","family":"hasty","carried":71,"eggs":{"unlaid":0,"developing":71,"eaten":0,"dried":0,"starved":0,"grown":0},"finds":[{"puddle":207,"larvae":0,"tadpoles":0,"room":22,"dry_risk":0},{"puddle":38,"larvae":0,"tadpoles":0,"room":109,"dry_risk":16}],"nests":[{"puddle":207,"laid":55,"developing":55,"grown":0},{"puddle":38,"laid":16,"developing":16,"grown":0}],"found_gone":[]}],[243,{"name":"Faye","family":"hasty","carried":66,"eggs":{"unlaid":0,"developing":66,"eaten":0,"dried":0,"starved":0,"grown":0},"finds":[{"puddle":112,"larvae":0,"tadpoles":0,"room":45,"dry_risk":0}],"nests":[{"puddle":112,"laid":66,"developing":66,"grown":0}],"found_gone":[]}],[244,{"name":"Gaia","family":"hasty","carried":64,"eggs":{"unlaid":0,"developing":64,"eaten":0,"dried":0,"starved":0,"grown":0},"finds":[{"puddle":153,"larvae":0,"tadpoles":0,"room":29,"dry_risk":81}],"nests":[{"puddle":153,"laid":64,"developing":64,"grown":0}],"found_gone":[]}],[245,{"name":"Jade","family":"hasty","carried":58,"eggs":{"unlaid":0,"developing":58,"eaten":0,"dried":0,"starved":0,"grown":0},"finds":[{"puddle":219,"larvae":0,"tadpoles":0,"room":22,"dry_risk":20}],"nests":[{"puddle":219,"laid":58,"developing":58,"grown":0}],"found_gone":[]}],[246,{"name":"Kaia","family":"hasty","carried":65,"eggs":{"unlaid":0,"developing":65,"eaten":0,"dried":0,"starved":0,"grown":0},"finds":[{"puddle":70,"larvae":0,"tadpoles":0,"room":73,"dry_risk":30}],"nests":[{"puddle":70,"laid":65,"developing":65,"grown":0}],"found_gone":[]}],[247,{"name":"Oda","family":"hasty","carried":67,"eggs":{"unlaid":0,"developing":67,"eaten":0,"dried":0,"starved":0,"grown":0},"finds":[{"puddle":63,"larvae":0,"tadpoles":0,"room":81,"dry_risk":0}],"nests":[{"puddle":63,"laid":67,"developing":67,"grown":0}],"found_gone":[]}],[248,{"name":"Zara","family":"hasty","carried":73,"eggs":{"unlaid":0,"developing":73,"eaten":0,"dried":0,"starved":0,"grown":0},"finds":[{"puddle":8,"larvae":0,"tadpoles":0,"room":157,"dry_risk":10}],"nests":[{"puddle":8,"laid":73,"developing":73,"grown":0}],"found_gone":[]}],[249,{"name":"Vera","family":"hasty","carried":61,"eggs":{"unlaid":0,"developing":61,"eaten":0,"dried":0,"starved":0,"grown":0},"finds":[{"puddle":116,"larvae":0,"tadpoles":0,"room":43,"dry_risk":13}],"nests":[{"puddle":116,"laid":61,"developing":61,"grown":0}],"found_gone":[]}],[250,{"name":"Yara","family":"hasty","carried":76,"eggs":{"unlaid":0,"developing":76,"eaten":0,"dried":0,"starved":0,"grown":0},"finds":[{"puddle":23,"larvae":0,"tadpoles":0,"room":131,"dry_risk":0}],"nests":[{"puddle":23,"laid":76,"developing":76,"grown":0}],"found_gone":[]}],[251,{"name":"Ada","family":"hasty","carried":60,"eggs":{"unlaid":0,"developing":60,"eaten":0,"dried":0,"starved":0,"grown":0},"finds":[{"puddle":104,"larvae":0,"tadpoles":0,"room":49,"dry_risk":0}],"nests":[{"puddle":104,"laid":60,"developing":60,"grown":0}],"found_gone":[]}]],"carried":3447,"survivors":[],"retired":[{"unlaid":0,"developing":0,"eaten":0,"dried":0,"starved":0,"grown":0},{"unlaid":0,"developing":0,"eaten":0,"dried":0,"starved":0,"grown":0},{"unlaid":0,"developing":0,"eaten":0,"dried":0,"starved":0,"grown":0},{"unlaid":0,"developing":0,"eaten":0,"dried":0,"starved":0,"grown":0},{"unlaid":0,"developing":0,"eaten":0,"dried":0,"starved":0,"grown":0}],"next_id":252,"nights":[[1,{"carried":3447,"retired":{"unlaid":0,"developing":0,"eaten":0,"dried":0,"starved":0,"grown":0}}]]},"broods":[{"mother":183,"nest":0,"puddle":163,"side":{"x":-0.9986784,"y":-0.051394828},"laid_at":27,"growth":1000},{"mother":186,"nest":0,"puddle":151,"side":{"x":0.41263705,"y":-0.9108955},"laid_at":40,"growth":900},{"mother":191,"nest":0,"puddle":100,"side":{"x":-0.5068186,"y":0.86205274},"laid_at":41,"growth":900},{"mother":189,"nest":0,"puddle":43,"side":{"x":-0.8981858,"y":0.439616},"laid_at":55,"growth":900},{"mother":184,"nest":0,"puddle":168,"side":{"x":0.22550644,"y":0.97424173},"laid_at":74,"growth":800},{"mother":185,"nest":0,"puddle":129,"side":{"x":-0.98153555,"y":-0.19127949},"laid_at":75,"growth":800},{"mother":245,"nest":0,"puddle":219,"side":{"x":-0.7346303,"y":-0.6784677},"laid_at":76,"growth":800},{"mother":8,"nest":0,"puddle":101,"side":{"x":-0.72205794,"y":-0.69183254},"laid_at":80,"growth":800},{"mother":242,"nest":0,"puddle":207,"side":{"x":0.8564657,"y":-0.5162038},"laid_at":80,"growth":800},{"mother":183,"nest":1,"puddle":162,"side":{"x":0.3461968,"y":0.9381619},"laid_at":82,"growth":800},{"mother":66,"nest":0,"puddle":36,"side":{"x":-0.3490564,"y":0.9371017},"laid_at":85,"growth":800},{"mother":187,"nest":0,"puddle":212,"side":{"x":-0.03404592,"y":0.99942034},"laid_at":93,"growth":800},{"mother":131,"nest":0,"puddle":16,"side":{"x":-0.9929869,"y":-0.118224144},"laid_at":94,"growth":800},{"mother":243,"nest":0,"puddle":112,"side":{"x":0.9909139,"y":0.13449699},"laid_at":94,"growth":800},{"mother":186,"nest":1,"puddle":121,"side":{"x":0.61481005,"y":0.7886753},"laid_at":95,"growth":800},{"mother":190,"nest":0,"puddle":35,"side":{"x":-0.8838704,"y":0.46773183},"laid_at":102,"growth":700},{"mother":191,"nest":1,"puddle":177,"side":{"x":0.9978343,"y":-0.06577637},"laid_at":111,"growth":700},{"mother":180,"nest":0,"puddle":76,"side":{"x":0.8144123,"y":-0.5802868},"laid_at":118,"growth":700},{"mother":63,"nest":0,"puddle":37,"side":{"x":-0.5634638,"y":-0.8261408},"laid_at":120,"growth":700},{"mother":189,"nest":1,"puddle":103,"side":{"x":0.7700506,"y":-0.63798285},"laid_at":120,"growth":700},{"mother":181,"nest":0,"puddle":72,"side":{"x":-0.7877317,"y":0.6160184},"laid_at":125,"growth":700},{"mother":123,"nest":0,"puddle":32,"side":{"x":0.73929477,"y":0.67338204},"laid_at":127,"growth":600},{"mother":185,"nest":1,"puddle":140,"side":{"x":0.8824616,"y":-0.47038448},"laid_at":130,"growth":600},{"mother":11,"nest":0,"puddle":11,"side":{"x":-0.50513124,"y":0.8630426},"laid_at":132,"growth":600},{"mother":10,"nest":0,"puddle":37,"side":{"x":-0.46420467,"y":0.88572794},"laid_at":133,"growth":600},{"mother":121,"nest":0,"puddle":82,"side":{"x":-0.50771284,"y":0.8615263},"laid_at":133,"growth":600},{"mother":184,"nest":1,"puddle":78,"side":{"x":-0.9114245,"y":-0.41146722},"laid_at":134,"growth":600},{"mother":242,"nest":1,"puddle":38,"side":{"x":-0.14397813,"y":0.9895808},"laid_at":135,"growth":600},{"mother":183,"nest":2,"puddle":94,"side":{"x":0.94598234,"y":-0.3242181},"laid_at":137,"growth":600},{"mother":248,"nest":0,"puddle":8,"side":{"x":-0.98647386,"y":0.16391893},"laid_at":138,"growth":600},{"mother":129,"nest":0,"puddle":105,"side":{"x":-0.5460763,"y":0.8377354},"laid_at":140,"growth":600},{"mother":244,"nest":0,"puddle":153,"side":{"x":-0.06515718,"y":-0.997875},"laid_at":141,"growth":600},{"mother":247,"nest":0,"puddle":63,"side":{"x":0.9921143,"y":0.12533638},"laid_at":145,"growth":600},{"mother":3,"nest":0,"puddle":95,"side":{"x":0.63220716,"y":-0.77479947},"laid_at":146,"growth":600},{"mother":182,"nest":0,"puddle":141,"side":{"x":0.9998474,"y":-0.017472737},"laid_at":153,"growth":600},{"mother":65,"nest":0,"puddle":124,"side":{"x":-0.83187723,"y":0.55495954},"laid_at":154,"growth":600},{"mother":241,"nest":0,"puddle":3,"side":{"x":-0.52794886,"y":0.8492762},"laid_at":155,"growth":600},{"mother":187,"nest":1,"puddle":174,"side":{"x":-0.84546244,"y":-0.5340349},"laid_at":158,"growth":500},{"mother":4,"nest":0,"puddle":83,"side":{"x":-0.95557606,"y":-0.29474434},"laid_at":160,"growth":500},{"mother":190,"nest":1,"puddle":80,"side":{"x":-0.4326897,"y":-0.90154296},"laid_at":162,"growth":500},{"mother":251,"nest":0,"puddle":104,"side":{"x":0.6355156,"y":-0.77208805},"laid_at":162,"growth":500},{"mother":188,"nest":0,"puddle":132,"side":{"x":0.41755468,"y":0.90865177},"laid_at":165,"growth":500},{"mother":128,"nest":0,"puddle":35,"side":{"x":-0.052092344,"y":-0.9986423},"laid_at":167,"growth":500},{"mother":191,"nest":2,"puddle":11,"side":{"x":-0.10181159,"y":0.99480367},"laid_at":171,"growth":500},{"mother":240,"nest":0,"puddle":124,"side":{"x":0.8652801,"y":0.5012887},"laid_at":172,"growth":500},{"mother":189,"nest":2,"puddle":117,"side":{"x":-0.6673607,"y":-0.74473476},"laid_at":175,"growth":500},{"mother":249,"nest":0,"puddle":116,"side":{"x":-0.46783164,"y":0.88381755},"laid_at":178,"growth":500},{"mother":180,"nest":1,"puddle":158,"side":{"x":0.767433,"y":-0.64112926},"laid_at":183,"growth":500},{"mother":181,"nest":1,"puddle":1,"side":{"x":0.7233904,"y":-0.6904392},"laid_at":185,"growth":500},{"mother":69,"nest":0,"puddle":154,"side":{"x":0.99396807,"y":0.10966951},"laid_at":189,"growth":400},{"mother":185,"nest":2,"puddle":110,"side":{"x":0.50810945,"y":0.86129254},"laid_at":190,"growth":400},{"mother":250,"nest":0,"puddle":23,"side":{"x":0.92321146,"y":-0.38429224},"laid_at":190,"growth":400},{"mother":65,"nest":1,"puddle":209,"side":{"x":0.9808643,"y":-0.1946929},"laid_at":191,"growth":400},{"mother":184,"nest":2,"puddle":16,"side":{"x":-0.13568696,"y":0.99075174},"laid_at":194,"growth":400},{"mother":60,"nest":0,"puddle":98,"side":{"x":0.88717496,"y":0.46143302},"laid_at":200,"growth":400},{"mother":6,"nest":0,"puddle":144,"side":{"x":-0.059652567,"y":0.99821925},"laid_at":205,"growth":400},{"mother":5,"nest":0,"puddle":62,"side":{"x":-0.86699307,"y":0.49832022},"laid_at":206,"growth":400},{"mother":182,"nest":1,"puddle":67,"side":{"x":-0.453965,"y":0.8910195},"laid_at":213,"growth":400},{"mother":187,"nest":2,"puddle":202,"side":{"x":-0.47408384,"y":0.88047975},"laid_at":213,"growth":400},{"mother":2,"nest":0,"puddle":65,"side":{"x":-0.558354,"y":0.8296028},"laid_at":220,"growth":300},{"mother":188,"nest":1,"puddle":55,"side":{"x":0.26678962,"y":-0.9637549},"laid_at":220,"growth":300},{"mother":190,"nest":2,"puddle":106,"side":{"x":-0.98831874,"y":0.15240096},"laid_at":227,"growth":300},{"mother":0,"nest":0,"puddle":68,"side":{"x":0.4034345,"y":0.9150086},"laid_at":228,"growth":300},{"mother":61,"nest":0,"puddle":65,"side":{"x":-0.7252872,"y":0.68844634},"laid_at":228,"growth":300},{"mother":246,"nest":0,"puddle":70,"side":{"x":-0.3763534,"y":-0.9264761},"laid_at":229,"growth":300},{"mother":240,"nest":1,"puddle":150,"side":{"x":-0.9737995,"y":0.22740844},"laid_at":232,"growth":300},{"mother":130,"nest":0,"puddle":176,"side":{"x":0.9623297,"y":0.2718853},"laid_at":235,"growth":300},{"mother":69,"nest":1,"puddle":190,"side":{"x":-0.99053466,"y":-0.13726285},"laid_at":236,"growth":300},{"mother":71,"nest":0,"puddle":203,"side":{"x":0.5863077,"y":0.81008834},"laid_at":238,"growth":300},{"mother":180,"nest":2,"puddle":162,"side":{"x":-0.89224195,"y":-0.4515577},"laid_at":243,"growth":300},{"mother":70,"nest":0,"puddle":54,"side":{"x":0.74601364,"y":0.6659306},"laid_at":246,"growth":300},{"mother":125,"nest":0,"puddle":25,"side":{"x":0.47452888,"y":-0.88024},"laid_at":246,"growth":300},{"mother":6,"nest":1,"puddle":208,"side":{"x":-0.9102025,"y":0.4141634},"laid_at":247,"growth":200},{"mother":62,"nest":0,"puddle":179,"side":{"x":0.80198526,"y":-0.59734374},"laid_at":254,"growth":200},{"mother":181,"nest":2,"puddle":132,"side":{"x":0.8384465,"y":-0.54498386},"laid_at":260,"growth":200},{"mother":67,"nest":0,"puddle":45,"side":{"x":0.14668319,"y":0.9891836},"laid_at":268,"growth":200},{"mother":71,"nest":1,"puddle":99,"side":{"x":-0.71757585,"y":0.69648033},"laid_at":275,"growth":200},{"mother":120,"nest":0,"puddle":122,"side":{"x":-0.3663604,"y":-0.930473},"laid_at":275,"growth":200},{"mother":122,"nest":0,"puddle":59,"side":{"x":-0.9964404,"y":0.08430052},"laid_at":280,"growth":100},{"mother":9,"nest":0,"puddle":14,"side":{"x":0.9809687,"y":0.1941658},"laid_at":284,"growth":100},{"mother":1,"nest":0,"puddle":15,"side":{"x":-0.99706775,"y":-0.07652437},"laid_at":285,"growth":100},{"mother":124,"nest":0,"puddle":92,"side":{"x":-0.8854047,"y":-0.46482077},"laid_at":285,"growth":100},{"mother":126,"nest":0,"puddle":17,"side":{"x":0.6873621,"y":0.72631496},"laid_at":285,"growth":100},{"mother":62,"nest":1,"puddle":33,"side":{"x":-0.9520071,"y":0.30607587},"laid_at":291,"growth":100},{"mother":68,"nest":0,"puddle":47,"side":{"x":0.89740306,"y":-0.44121176},"laid_at":306,"growth":100},{"mother":127,"nest":0,"puddle":47,"side":{"x":0.9311245,"y":-0.36470133},"laid_at":311,"growth":0},{"mother":188,"nest":2,"puddle":212,"side":{"x":-0.3590225,"y":-0.9333289},"laid_at":313,"growth":0},{"mother":120,"nest":1,"puddle":89,"side":{"x":-0.8239743,"y":0.5666271},"laid_at":335,"growth":0}],"passings":[]},"frogs":[{"id":0,"wakes":124,"errand":"gone","from":{"x":1646.2145,"y":613.2896},"to":{"x":1717.0662,"y":637.8873},"facing":{"x":0.9446884,"y":0.32796928},"began":260,"ends":275},{"id":1,"wakes":181,"errand":"gone","from":{"x":1498.1683,"y":972.71716},"to":{"x":1423.1766,"y":971.5989},"facing":{"x":-0.9998888,"y":-0.0149104735},"began":317,"ends":332},{"id":2,"wakes":136,"errand":"gone","from":{"x":1741.3865,"y":148.28012},"to":{"x":1679.0735,"y":190.01857},"facing":{"x":-0.83083934,"y":0.5565123},"began":252,"ends":267},{"id":3,"wakes":57,"errand":"gone","from":{"x":341.1018,"y":888.8812},"to":{"x":416.0274,"y":892.2208},"facing":{"x":0.99900824,"y":0.044528004},"began":178,"ends":193},{"id":4,"wakes":48,"errand":"gone","from":{"x":1556.0795,"y":69.11932},"to":{"x":1494.6212,"y":112.106255},"facing":{"x":-0.8194438,"y":0.5731594},"began":192,"ends":207},{"id":5,"wakes":122,"errand":"gone","from":{"x":429.3635,"y":791.753},"to":{"x":395.39832,"y":858.6213},"facing":{"x":-0.452869,"y":0.89157706},"began":238,"ends":253},{"id":6,"wakes":116,"errand":"gone","from":{"x":1379.974,"y":246.3026},"to":{"x":1318.0886,"y":288.6723},"facing":{"x":-0.8251389,"y":0.5649298},"began":279,"ends":294},{"id":7,"wakes":195,"errand":{"going_back":[11,46]},"from":{"x":904.7547,"y":1008.5567},"to":{"x":787.7439,"y":1007.5723},"facing":{"x":-0.99996454,"y":-0.008412386},"began":312,"ends":337},{"id":8,"wakes":1,"errand":"gone","from":{"x":520.436,"y":988.5758},"to":{"x":470.35638,"y":932.7454},"facing":{"x":-0.66772807,"y":-0.7444053},"began":112,"ends":127},{"id":9,"wakes":195,"errand":"gone","from":{"x":476.09464,"y":660.8815},"to":{"x":548.51855,"y":641.3936},"facing":{"x":0.9656523,"y":-0.25983807},"began":316,"ends":331},{"id":10,"wakes":49,"errand":"gone","from":{"x":72.8342,"y":577.66504},"to":{"x":46.60063,"y":647.9274},"facing":{"x":-0.34978077,"y":0.9368316},"began":165,"ends":180},{"id":11,"wakes":53,"errand":"gone","from":{"x":721.89124,"y":1045.2722},"to":{"x":667.44604,"y":1096.8544},"facing":{"x":-0.7259361,"y":0.68776226},"began":164,"ends":179},{"id":60,"wakes":121,"errand":"gone","from":{"x":551.2337,"y":667.3673},"to":{"x":620.8838,"y":695.1858},"facing":{"x":0.9286676,"y":0.37091303},"began":232,"ends":247},{"id":61,"wakes":119,"errand":"gone","from":{"x":1735.8788,"y":143.57645},"to":{"x":1702.5597,"y":210.76897},"facing":{"x":-0.4442547,"y":0.89590055},"began":260,"ends":275},{"id":62,"wakes":160,"errand":"leaving","from":{"x":275.40408,"y":63.249084},"to":{"x":203.71066,"y":85.273026},"facing":{"x":-0.9559123,"y":0.29365256},"began":323,"ends":338},{"id":63,"wakes":41,"errand":"gone","from":{"x":68.97748,"y":511.86768},"to":{"x":13.771435,"y":461.10062},"facing":{"x":-0.73608047,"y":-0.676894},"began":152,"ends":167},{"id":64,"wakes":201,"errand":{"going_back":[55,62]},"from":{"x":627.1965,"y":943.6729},"to":{"x":625.9036,"y":971.6154},"facing":{"x":-0.04621866,"y":0.99893135},"began":336,"ends":341},{"id":65,"wakes":70,"errand":"gone","from":{"x":49.204002,"y":260.65198},"to":{"x":92.16133,"y":199.17297},"facing":{"x":0.5727644,"y":-0.8197201},"began":223,"ends":238},{"id":66,"wakes":0,"errand":"gone","from":{"x":868.1325,"y":963.9413},"to":{"x":889.9997,"y":1035.6826},"facing":{"x":0.29156268,"y":0.9565517},"began":117,"ends":132},{"id":67,"wakes":169,"errand":"gone","from":{"x":436.0894,"y":470.10043},"to":{"x":492.77893,"y":519.2054},"facing":{"x":0.7558605,"y":0.6547326},"began":300,"ends":315},{"id":68,"wakes":202,"errand":{"whipping":[47,50]},"from":{"x":1185.8015,"y":967.7147},"to":{"x":1185.8015,"y":967.7147},"facing":{"x":-0.89740306,"y":0.44121176},"began":306,"ends":338},{"id":69,"wakes":95,"errand":"gone","from":{"x":1301.0441,"y":331.02402},"to":{"x":1226.7885,"y":320.4835},"facing":{"x":-0.990075,"y":-0.14054038},"began":268,"ends":283},{"id":70,"wakes":157,"errand":"gone","from":{"x":1202.1946,"y":267.09753},"to":{"x":1218.0303,"y":340.40668},"facing":{"x":0.21114258,"y":0.97745526},"began":278,"ends":293},{"id":71,"wakes":154,"errand":"gone","from":{"x":1338.99,"y":179.85193},"to":{"x":1264.7164,"y":190.26527},"facing":{"x":-0.9903141,"y":0.13884461},"began":307,"ends":322},{"id":120,"wakes":186,"errand":{"whipping":[89,12]},"from":{"x":327.4786,"y":1057.5297},"to":{"x":327.4786,"y":1057.5297},"facing":{"x":0.8239743,"y":-0.5666271},"began":335,"ends":367},{"id":121,"wakes":39,"errand":"gone","from":{"x":1649.8488,"y":68.30709},"to":{"x":1653.3585,"y":143.22491},"facing":{"x":0.04679688,"y":0.9989044},"began":165,"ends":180},{"id":122,"wakes":196,"errand":"gone","from":{"x":893.9652,"y":1036.3167},"to":{"x":837.33344,"y":1085.4882},"facing":{"x":-0.7550906,"y":0.65562034},"began":312,"ends":327},{"id":123,"wakes":48,"errand":"gone","from":{"x":1114.3741,"y":911.62555},"to":{"x":1178.0798,"y":951.2056},"facing":{"x":0.8494094,"y":0.5277345},"began":159,"ends":174},{"id":124,"wakes":191,"errand":"gone","from":{"x":1706.0035,"y":184.33168},"to":{"x":1633.5066,"y":165.1174},"facing":{"x":-0.9666263,"y":-0.25619048},"began":317,"ends":332},{"id":125,"wakes":147,"errand":"gone","from":{"x":968.72,"y":435.7271},"to":{"x":983.9102,"y":362.28152},"facing":{"x":0.20253667,"y":-0.97927475},"began":278,"ends":293},{"id":126,"wakes":176,"errand":"gone","from":{"x":1198.432,"y":166.12302},"to":{"x":1273.3573,"y":162.77591},"facing":{"x":0.9990037,"y":-0.044628084},"began":317,"ends":332},{"id":127,"wakes":192,"errand":{"whipping":[47,57]},"from":{"x":1187.0177,"y":970.4926},"to":{"x":1187.0177,"y":970.4926},"facing":{"x":-0.9311245,"y":0.36470133},"began":311,"ends":343},{"id":128,"wakes":93,"errand":"gone","from":{"x":1411.3356,"y":729.1204},"to":{"x":1407.251,"y":654.23175},"facing":{"x":-0.054461278,"y":-0.9985159},"began":199,"ends":214},{"id":129,"wakes":41,"errand":"gone","from":{"x":525.7225,"y":791.1187},"to":{"x":478.95914,"y":849.7548},"facing":{"x":-0.62351096,"y":0.7818145},"began":172,"ends":187},{"id":130,"wakes":151,"errand":{"going_back":[55,19]},"from":{"x":494.28128,"y":964.0075},"to":{"x":591.6481,"y":995.3366},"facing":{"x":0.9519355,"y":0.30629832},"began":318,"ends":338},{"id":131,"wakes":15,"errand":"gone","from":{"x":820.55,"y":119.35935},"to":{"x":745.9077,"y":126.67585},"facing":{"x":-0.9952303,"y":0.097553305},"began":126,"ends":141},{"id":180,"wakes":95,"errand":"gone","from":{"x":1648.7816,"y":1064.3977},"to":{"x":1634.4088,"y":990.7878},"facing":{"x":-0.19163738,"y":-0.98146576},"began":275,"ends":290},{"id":181,"wakes":102,"errand":"gone","from":{"x":651.9486,"y":907.31226},"to":{"x":723.9372,"y":928.35126},"facing":{"x":0.9598481,"y":0.2805201},"began":292,"ends":307},{"id":182,"wakes":130,"errand":"gone","from":{"x":486.48688,"y":514.3334},"to":{"x":431.8435,"y":565.70557},"facing":{"x":-0.7285783,"y":0.6849626},"began":245,"ends":260},{"id":183,"wakes":4,"errand":"gone","from":{"x":1646.5662,"y":1104.5443},"to":{"x":1714.1005,"y":1137.1652},"facing":{"x":0.9004572,"y":0.43494457},"began":169,"ends":184},{"id":184,"wakes":51,"errand":"gone","from":{"x":857.4142,"y":166.78986},"to":{"x":887.9055,"y":235.31195},"facing":{"x":0.40655115,"y":0.91362804},"began":226,"ends":241},{"id":185,"wakes":52,"errand":"gone","from":{"x":1279.6143,"y":662.00415},"to":{"x":1301.3312,"y":733.79114},"facing":{"x":0.289559,"y":0.9571601},"began":222,"ends":237},{"id":186,"wakes":17,"errand":"gone","from":{"x":980.5411,"y":849.44586},"to":{"x":1051.9641,"y":872.33136},"facing":{"x":0.9523074,"y":0.30514008},"began":127,"ends":142},{"id":187,"wakes":70,"errand":"gone","from":{"x":642.77325,"y":1088.9401},"to":{"x":604.5799,"y":1153.4867},"facing":{"x":-0.5092448,"y":0.86062175},"began":245,"ends":260},{"id":188,"wakes":142,"errand":{"whipping":[212,17]},"from":{"x":568.60065,"y":1038.8041},"to":{"x":568.60065,"y":1038.8041},"facing":{"x":0.3590225,"y":0.9333289},"began":313,"ends":345},{"id":189,"wakes":32,"errand":"gone","from":{"x":688.5457,"y":178.75319},"to":{"x":613.55206,"y":179.72752},"facing":{"x":-0.99991566,"y":0.012991133},"began":207,"ends":222},{"id":190,"wakes":79,"errand":"gone","from":{"x":1481.2522,"y":819.7979},"to":{"x":1428.7405,"y":873.34717},"facing":{"x":-0.70015603,"y":0.71398985},"began":259,"ends":274},{"id":191,"wakes":13,"errand":"gone","from":{"x":739.6906,"y":1050.9857},"to":{"x":710.4832,"y":1120.0648},"facing":{"x":-0.38943216,"y":0.92105514},"began":203,"ends":218},{"id":240,"wakes":149,"errand":"gone","from":{"x":174.64041,"y":240.93892},"to":{"x":100.56255,"y":229.2141},"facing":{"x":-0.9877048,"y":-0.15633097},"began":264,"ends":279},{"id":241,"wakes":132,"errand":"gone","from":{"x":677.0649,"y":361.18008},"to":{"x":698.54004,"y":433.0398},"facing":{"x":0.28633547,"y":0.9581295},"began":187,"ends":202},{"id":242,"wakes":52,"errand":"gone","from":{"x":688.75854,"y":752.66675},"to":{"x":634.79224,"y":804.74976},"facing":{"x":-0.71955067,"y":0.69443995},"began":167,"ends":182},{"id":243,"wakes":71,"errand":"gone","from":{"x":1131.9717,"y":675.3942},"to":{"x":1206.025,"y":663.5157},"facing":{"x":0.9873782,"y":-0.15838057},"began":126,"ends":141},{"id":244,"wakes":118,"errand":"gone","from":{"x":1023.9307,"y":482.25314},"to":{"x":1049.1508,"y":411.62067},"facing":{"x":0.3362672,"y":-0.9417666},"began":173,"ends":188},{"id":245,"wakes":53,"errand":"gone","from":{"x":1511.6742,"y":31.265959},"to":{"x":1466.1931,"y":-28.370176},"facing":{"x":-0.60641456,"y":-0.79514873},"began":108,"ends":123},{"id":246,"wakes":206,"errand":"gone","from":{"x":400.17734,"y":202.3329},"to":{"x":371.28766,"y":133.12029},"facing":{"x":-0.38519573,"y":-0.9228349},"began":261,"ends":276},{"id":247,"wakes":117,"errand":"gone","from":{"x":1127.9996,"y":47.869263},"to":{"x":1199.3787,"y":24.84681},"facing":{"x":0.9517205,"y":-0.30696607},"began":177,"ends":192},{"id":248,"wakes":115,"errand":"gone","from":{"x":40.174862,"y":885.3348},"to":{"x":-28.00417,"y":916.5857},"facing":{"x":-0.9090538,"y":0.41667888},"began":170,"ends":185},{"id":249,"wakes":155,"errand":"gone","from":{"x":1757.004,"y":553.64417},"to":{"x":1695.4949,"y":596.55835},"facing":{"x":-0.8201218,"y":0.5721889},"began":210,"ends":225},{"id":250,"wakes":167,"errand":"gone","from":{"x":1508.5983,"y":194.2774},"to":{"x":1564.6259,"y":144.41846},"facing":{"x":0.7470342,"y":-0.6647857},"began":222,"ends":237},{"id":251,"wakes":134,"errand":"gone","from":{"x":1336.0918,"y":848.9946},"to":{"x":1408.453,"y":829.27527},"facing":{"x":0.9648164,"y":-0.26292488},"began":194,"ends":209}],"dragonflies":[],"history":[[12,12,12,12,12]],"adults":[400,400,400,400,400],"grown_by_last_dusk":[0,0,0,0,0],"luck":{"seed":3485295579060672895}},"since":1,"marks":[[[1,"filled"],210],[[1,"deepened"],3],[[1,"shaded"],2],[[1,"unshaded"],1],[[1,"dropped_larva"],2],[[1,"netted"],2]]},"fraction":0,"is_paused":true}