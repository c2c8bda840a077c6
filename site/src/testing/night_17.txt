1268911187 {"forest":{"now":11730,"weather":{"began":11420,"ends":11520,"next":13580},"puddles":[{"at":{"x":530.67664,"y":908.91003},"radius":42,"depth":6628,"water":6417,"is_shaded":false,"larvae":[13517,13517,13640,13640]},{"at":{"x":1195.1659,"y":1081.4192},"radius":41.755104,"depth":7528,"water":7317,"is_shaded":false,"larvae":[12067,12067,13548,13548]},{"at":{"x":950.7535,"y":714.69446},"radius":41.511322,"depth":7351,"water":7140,"is_shaded":false,"larvae":[13490,13490,13490,13614]},{"at":{"x":1487.9373,"y":448.78836},"radius":41.268658,"depth":5556,"water":5345,"is_shaded":false,"larvae":[]},{"at":{"x":700.935,"y":696.9167},"radius":41.027107,"depth":8206,"water":7995,"is_shaded":false,"larvae":[12804,12804,13589]},{"at":{"x":461.08466,"y":308.94907},"radius":40.786674,"depth":5478,"water":5267,"is_shaded":false,"larvae":[]},{"at":{"x":1362.1588,"y":530.8719},"radius":40.547356,"depth":6338,"water":6127,"is_shaded":false,"larvae":[12142,13598,13598,13598,13616,13616]},{"at":{"x":1604.2092,"y":1062.9164},"radius":40.309155,"depth":6808,"water":6597,"is_shaded":false,"larvae":[]},{"at":{"x":1517.1129,"y":122.416016},"radius":40.072067,"depth":5947,"water":5736,"is_shaded":false,"larvae":[]},{"at":{"x":615.27594,"y":404.37857},"radius":39.836094,"depth":5773,"water":5562,"is_shaded":false,"larvae":[]},{"at":{"x":105.150635,"y":463.78998},"radius":39.601242,"depth":7638,"water":7427,"is_shaded":false,"larvae":[12846,12846,12846,13585,13585,13585]},{"at":{"x":1129.7599,"y":759.90717},"radius":39.3675,"depth":7501,"water":7290,"is_shaded":false,"larvae":[]},{"at":{"x":324.71814,"y":319.15485},"radius":39.134876,"depth":4355,"water":4144,"is_shaded":false,"larvae":[]},{"at":{"x":1001.3672,"y":158.69281},"radius":38.903366,"depth":7253,"water":7042,"is_shaded":false,"larvae":[12125]},{"at":{"x":1251.0194,"y":157.03271},"radius":38.672974,"depth":5269,"water":5058,"is_shaded":false,"larvae":[]},{"at":{"x":1406.4823,"y":1015.28827},"radius":38.4437,"depth":5419,"water":5208,"is_shaded":false,"larvae":[]},{"at":{"x":1037.2583,"y":569.5474},"radius":38.215538,"depth":6270,"water":6059,"is_shaded":false,"larvae":[]},{"at":{"x":515.8211,"y":100.12007},"radius":37.988495,"depth":6191,"water":5980,"is_shaded":false,"larvae":[]},{"at":{"x":817.1168,"y":609.18445},"radius":37.76256,"depth":4320,"water":4109,"is_shaded":false,"larvae":[]},{"at":{"x":414.7026,"y":598.98303},"radius":37.53775,"depth":7373,"water":7162,"is_shaded":false,"larvae":[12838,12838,13539,13539,13539,13578]},{"at":{"x":63.70867,"y":246.91588},"radius":37.31405,"depth":7603,"water":7392,"is_shaded":false,"larvae":[12818,12818]},{"at":{"x":1035.2333,"y":1054.5837},"radius":37.091465,"depth":3816,"water":3605,"is_shaded":false,"larvae":[]},{"at":{"x":309.79895,"y":657.6495},"radius":36.87,"depth":6069,"water":5858,"is_shaded":false,"larvae":[13517,13517,13553,13553,13553]},{"at":{"x":1388.9277,"y":840.3656},"radius":36.64965,"depth":6710,"water":6499,"is_shaded":false,"larvae":[13582,13582,13582]},{"at":{"x":406.40707,"y":414.10803},"radius":36.430412,"depth":7057,"water":6846,"is_shaded":false,"larvae":[13486,13486,13486]},{"at":{"x":1194.2047,"y":967.80414},"radius":36.212296,"depth":6916,"water":6705,"is_shaded":false,"larvae":[13527,13527,13527,13577]},{"at":{"x":1715.0345,"y":625.25354},"radius":35.99529,"depth":5181,"water":4970,"is_shaded":false,"larvae":[]},{"at":{"x":1568.9384,"y":220.8511},"radius":35.7794,"depth":7308,"water":7097,"is_shaded":false,"larvae":[12908,12908]},{"at":{"x":478.03564,"y":501.5323},"radius":35.56463,"depth":5855,"water":5644,"is_shaded":false,"larvae":[]},{"at":{"x":1021.9586,"y":264.26175},"radius":35.35097,"depth":4153,"water":3942,"is_shaded":false,"larvae":[]},{"at":{"x":764.168,"y":947.871},"radius":35.138428,"depth":3936,"water":3725,"is_shaded":false,"larvae":[]},{"at":{"x":640.13104,"y":785.518},"radius":34.927006,"depth":4743,"water":4532,"is_shaded":false,"larvae":[]},{"at":{"x":1565.1171,"y":751.7051},"radius":34.716698,"depth":3822,"water":3611,"is_shaded":false,"larvae":[]},{"at":{"x":899.0159,"y":485.9174},"radius":34.5075,"depth":5237,"water":5026,"is_shaded":false,"larvae":[]},{"at":{"x":1273.53,"y":830.7715},"radius":34.299423,"depth":3442,"water":3231,"is_shaded":false,"larvae":[13676,13676]},{"at":{"x":1753.4095,"y":403.62177},"radius":34.09246,"depth":4447,"water":4236,"is_shaded":false,"larvae":[]},{"at":{"x":611.4965,"y":562.8894},"radius":33.886612,"depth":4291,"water":4080,"is_shaded":false,"larvae":[]},{"at":{"x":568.8253,"y":668.081},"radius":33.681877,"depth":5146,"water":4935,"is_shaded":false,"larvae":[]},{"at":{"x":889.46387,"y":60.160942},"radius":33.478264,"depth":5116,"water":4905,"is_shaded":false,"larvae":[]},{"at":{"x":466.2453,"y":701.7683},"radius":33.275764,"depth":7414,"water":7203,"is_shaded":false,"larvae":[12775,12775,12775,13560,13560]},{"at":{"x":286.13776,"y":840.3498},"radius":33.07438,"depth":6916,"water":6705,"is_shaded":false,"larvae":[13610,13610]},{"at":{"x":796.0083,"y":350.8611},"radius":32.87411,"depth":3544,"water":3333,"is_shaded":false,"larvae":[]},{"at":{"x":191.10814,"y":154.44705},"radius":32.674957,"depth":4108,"water":3897,"is_shaded":false,"larvae":[]},{"at":{"x":283.0599,"y":424.49966},"radius":32.47692,"depth":4337,"water":4126,"is_shaded":false,"larvae":[]},{"at":{"x":1461.0033,"y":728.1133},"radius":32.28,"depth":6642,"water":6431,"is_shaded":false,"larvae":[12169,12169,12926,12926,13540,13540]},{"at":{"x":1383.4586,"y":213.13544},"radius":32.084194,"depth":4374,"water":4163,"is_shaded":false,"larvae":[]},{"at":{"x":259.74472,"y":1082.6514},"radius":31.889505,"depth":6495,"water":6284,"is_shaded":false,"larvae":[]},{"at":{"x":1147.7415,"y":228.42015},"radius":31.695929,"depth":3315,"water":3104,"is_shaded":false,"larvae":[]},{"at":{"x":304.7526,"y":112.446304},"radius":31.50347,"depth":3552,"water":3341,"is_shaded":false,"larvae":[]},{"at":{"x":319.7809,"y":976.4689},"radius":31.312128,"depth":5217,"water":5006,"is_shaded":false,"larvae":[]},{"at":{"x":374.72607,"y":728.2386},"radius":31.1219,"depth":4007,"water":3796,"is_shaded":false,"larvae":[]},{"at":{"x":1161.1537,"y":639.3594},"radius":30.932789,"depth":4743,"water":4532,"is_shaded":false,"larvae":[]},{"at":{"x":203.46988,"y":533.35156},"radius":30.744793,"depth":3993,"water":3782,"is_shaded":false,"larvae":[]},{"at":{"x":1648.0482,"y":151.14426},"radius":30.557915,"depth":5958,"water":5747,"is_shaded":false,"larvae":[]},{"at":{"x":97.56667,"y":1012.9232},"radius":30.37215,"depth":4187,"water":3976,"is_shaded":false,"larvae":[]},{"at":{"x":815.9961,"y":112.77073},"radius":30.1875,"depth":3484,"water":3273,"is_shaded":false,"larvae":[]},{"at":{"x":62.7452,"y":89.44989},"radius":30.003967,"depth":3235,"water":3024,"is_shaded":false,"larvae":[]},{"at":{"x":1526.8254,"y":942.4968},"radius":29.82155,"depth":6414,"water":6203,"is_shaded":false,"larvae":[12122]},{"at":{"x":1002.41516,"y":417.38266},"radius":29.64025,"depth":6873,"water":6662,"is_shaded":false,"larvae":[12150]},{"at":{"x":205.92403,"y":895.23883},"radius":29.460062,"depth":6149,"water":5938,"is_shaded":false,"larvae":[]},{"at":{"x":1116.7131,"y":516.4602},"radius":29.280993,"depth":4999,"water":4788,"is_shaded":false,"larvae":[]},{"at":{"x":1178.0018,"y":349.36456},"radius":29.103039,"depth":3793,"water":3582,"is_shaded":false,"larvae":[]},{"at":{"x":713.2676,"y":57.32776},"radius":28.926199,"depth":3037,"water":2826,"is_shaded":false,"larvae":[]},{"at":{"x":1708.6204,"y":490.7766},"radius":28.750477,"depth":6742,"water":6531,"is_shaded":false,"larvae":[]},{"at":{"x":68.28092,"y":753.9516},"radius":28.57587,"depth":3781,"water":3570,"is_shaded":false,"larvae":[]},{"at":{"x":606.7489,"y":1056.0021},"radius":28.402378,"depth":3202,"water":2991,"is_shaded":false,"larvae":[]},{"at":{"x":221.9055,"y":355.7909},"radius":28.23,"depth":4397,"water":4186,"is_shaded":false,"larvae":[]},{"at":{"x":1038.8717,"y":50.687363},"radius":28.058739,"depth":6696,"water":6485,"is_shaded":false,"larvae":[12089,12089]},{"at":{"x":594.9433,"y":286.75342},"radius":27.888596,"depth":4053,"water":3842,"is_shaded":false,"larvae":[]},{"at":{"x":1651.3928,"y":818.5575},"radius":27.719566,"depth":4025,"water":3814,"is_shaded":false,"larvae":[]},{"at":{"x":1656.7976,"y":406.68555},"radius":27.551653,"depth":3648,"water":3437,"is_shaded":false,"larvae":[]},{"at":{"x":854.93774,"y":773.9273},"radius":27.384857,"depth":4665,"water":4454,"is_shaded":false,"larvae":[]},{"at":{"x":473.75876,"y":1037.3392},"radius":27.219173,"depth":6927,"water":6716,"is_shaded":false,"larvae":[]},{"at":{"x":1412.9299,"y":357.49075},"radius":27.054607,"depth":6894,"water":6683,"is_shaded":false,"larvae":[12188,12188,12888,13656]},{"at":{"x":1256.6045,"y":480.95395},"radius":26.891155,"depth":5153,"water":4942,"is_shaded":false,"larvae":[]},{"at":{"x":938.5021,"y":984.0418},"radius":26.72882,"depth":6068,"water":5857,"is_shaded":false,"larvae":[13627]},{"at":{"x":409.40826,"y":833.05884},"radius":26.567602,"depth":5735,"water":5524,"is_shaded":false,"larvae":[13648,13648]},{"at":{"x":430.48755,"y":910.1716},"radius":26.407497,"depth":4951,"water":4740,"is_shaded":false,"larvae":[]},{"at":{"x":1260.7028,"y":712.73193},"radius":26.248512,"depth":3119,"water":2908,"is_shaded":false,"larvae":[]},{"at":{"x":795.02856,"y":1078.4165},"radius":26.090641,"depth":5583,"water":5372,"is_shaded":false,"larvae":[]},{"at":{"x":1581.1011,"y":613.5145},"radius":25.933884,"depth":3455,"water":3244,"is_shaded":false,"larvae":[]},{"at":{"x":75.83352,"y":376.58832},"radius":25.778244,"depth":5461,"water":5250,"is_shaded":false,"larvae":[]},{"at":{"x":1460.1904,"y":543.8471},"radius":25.623718,"depth":4169,"water":3958,"is_shaded":false,"larvae":[]},{"at":{"x":54.96415,"y":615.96204},"radius":25.47031,"depth":5784,"water":5573,"is_shaded":false,"larvae":[]},{"at":{"x":768.80334,"y":845.0725},"radius":25.318016,"depth":6605,"water":6394,"is_shaded":false,"larvae":[]},{"at":{"x":1672.3075,"y":67.256485},"radius":25.16684,"depth":5693,"water":5482,"is_shaded":false,"larvae":[]},{"at":{"x":1291.1241,"y":999.5351},"radius":25.016777,"depth":5288,"water":5077,"is_shaded":false,"larvae":[]},{"at":{"x":1761.8373,"y":311.2516},"radius":24.867832,"depth":5779,"water":5568,"is_shaded":false,"larvae":[]},{"at":{"x":900.3818,"y":1071.2212},"radius":24.720001,"depth":3810,"water":3599,"is_shaded":false,"larvae":[]},{"at":{"x":1656.2045,"y":902.83704},"radius":24.573286,"depth":5024,"water":4813,"is_shaded":false,"larvae":[]},{"at":{"x":494.92062,"y":407.41656},"radius":24.427689,"depth":5900,"water":5689,"is_shaded":false,"larvae":[]},{"at":{"x":1339.2334,"y":755.8649},"radius":24.283203,"depth":6614,"water":6403,"is_shaded":false,"larvae":[13518]},{"at":{"x":520.0395,"y":199.36755},"radius":24.139835,"depth":2752,"water":2541,"is_shaded":false,"larvae":[]},{"at":{"x":1101.7697,"y":904.9103},"radius":23.997581,"depth":3979,"water":3768,"is_shaded":false,"larvae":[]},{"at":{"x":1283.9487,"y":591.5753},"radius":23.856445,"depth":3569,"water":3358,"is_shaded":false,"larvae":[]},{"at":{"x":517.2685,"y":774.6703},"radius":23.716425,"depth":2636,"water":2425,"is_shaded":false,"larvae":[]},{"at":{"x":1377.1453,"y":679.6186},"radius":23.577522,"depth":5887,"water":5676,"is_shaded":false,"larvae":[13621]},{"at":{"x":1299.4214,"y":378.01358},"radius":23.439732,"depth":6544,"water":6333,"is_shaded":false,"larvae":[12167,12167,12167,13551,13551,13551]},{"at":{"x":1362.8688,"y":423.2021},"radius":23.303059,"depth":3007,"water":2796,"is_shaded":false,"larvae":[]},{"at":{"x":1723.9211,"y":840.28265},"radius":23.1675,"depth":6294,"water":6083,"is_shaded":false,"larvae":[]},{"at":{"x":383.29953,"y":1054.6283},"radius":23.033056,"depth":4216,"water":4005,"is_shaded":false,"larvae":[]},{"at":{"x":1788.1924,"y":188.20824},"radius":22.89973,"depth":3541,"water":3330,"is_shaded":false,"larvae":[]},{"at":{"x":680.4662,"y":204.757},"radius":22.767519,"depth":4585,"water":4374,"is_shaded":false,"larvae":[]},{"at":{"x":120.564896,"y":588.90955},"radius":22.636425,"depth":4867,"water":4656,"is_shaded":false,"larvae":[]},{"at":{"x":966.78436,"y":891.4273},"radius":22.506447,"depth":5157,"water":4946,"is_shaded":false,"larvae":[]},{"at":{"x":1327.6355,"y":923.51715},"radius":22.377583,"depth":3234,"water":3023,"is_shaded":false,"larvae":[]},{"at":{"x":1512.7512,"y":1018.14417},"radius":22.249834,"depth":4056,"water":3845,"is_shaded":false,"larvae":[]},{"at":{"x":55.7085,"y":1100.081},"radius":22.123201,"depth":2671,"water":2460,"is_shaded":false,"larvae":[]},{"at":{"x":115.40557,"y":662.9679},"radius":21.997684,"depth":2329,"water":2118,"is_shaded":false,"larvae":[13612]},{"at":{"x":1140.4525,"y":59.532383},"radius":21.873285,"depth":6329,"water":6118,"is_shaded":false,"larvae":[13514,13514]},{"at":{"x":227.62,"y":717.22186},"radius":21.75,"depth":2736,"water":2525,"is_shaded":false,"larvae":[]},{"at":{"x":218.87032,"y":614.4413},"radius":21.62783,"depth":5406,"water":5195,"is_shaded":false,"larvae":[]},{"at":{"x":361.75204,"y":166.66129},"radius":21.506777,"depth":3295,"water":3084,"is_shaded":false,"larvae":[]},{"at":{"x":1409.7904,"y":1107.7933},"radius":21.386839,"depth":3490,"water":3279,"is_shaded":false,"larvae":[]},{"at":{"x":1084.2418,"y":412.4531},"radius":21.268017,"depth":3955,"water":3744,"is_shaded":false,"larvae":[]},{"at":{"x":847.4978,"y":982.5204},"radius":21.15031,"depth":2374,"water":2163,"is_shaded":false,"larvae":[]},{"at":{"x":1773.3665,"y":530.98553},"radius":21.03372,"depth":5855,"water":5644,"is_shaded":false,"larvae":[]},{"at":{"x":1304.4261,"y":261.63132},"radius":20.918243,"depth":5318,"water":5107,"is_shaded":false,"larvae":[]},{"at":{"x":156.62906,"y":1092.1217},"radius":20.803883,"depth":5418,"water":5207,"is_shaded":false,"larvae":[]},{"at":{"x":694.3256,"y":269.2879},"radius":20.69064,"depth":2344,"water":2133,"is_shaded":false,"larvae":[]},{"at":{"x":1673.9646,"y":230.16745},"radius":20.578512,"depth":3260,"water":3049,"is_shaded":false,"larvae":[]},{"at":{"x":1437.1041,"y":921.3648},"radius":20.467499,"depth":3340,"water":3129,"is_shaded":false,"larvae":[]},{"at":{"x":1739.8583,"y":30.957682},"radius":20.357603,"depth":3895,"water":3684,"is_shaded":false,"larvae":[]},{"at":{"x":1216.7648,"y":285.10153},"radius":20.248821,"depth":5491,"water":5280,"is_shaded":false,"larvae":[]},{"at":{"x":1709.4938,"y":980.9137},"radius":20.141157,"depth":5961,"water":5750,"is_shaded":false,"larvae":[]},{"at":{"x":1066.9877,"y":845.9831},"radius":20.034607,"depth":4208,"water":3997,"is_shaded":false,"larvae":[]},{"at":{"x":856.6448,"y":278.7329},"radius":19.929174,"depth":4183,"water":3972,"is_shaded":false,"larvae":[]},{"at":{"x":1561.6912,"y":48.06406},"radius":19.824856,"depth":4302,"water":4091,"is_shaded":false,"larvae":[]},{"at":{"x":232.50009,"y":64.220955},"radius":19.721653,"depth":3205,"water":2994,"is_shaded":false,"larvae":[]},{"at":{"x":592.0234,"y":141.70721},"radius":19.619566,"depth":5272,"water":5061,"is_shaded":false,"larvae":[]},{"at":{"x":1802.589,"y":915.7416},"radius":19.518597,"depth":2493,"water":2282,"is_shaded":false,"larvae":[]},{"at":{"x":1796.8064,"y":1053.8468},"radius":19.41874,"depth":2165,"water":1954,"is_shaded":false,"larvae":[]},{"at":{"x":887.46204,"y":136.86353},"radius":19.32,"depth":4965,"water":4754,"is_shaded":false,"larvae":[]},{"at":{"x":625.2151,"y":904.99414},"radius":19.222376,"depth":2348,"water":2137,"is_shaded":false,"larvae":[]},{"at":{"x":820.5508,"y":484.098},"radius":19.125868,"depth":2986,"water":2775,"is_shaded":false,"larvae":[]},{"at":{"x":900.0965,"y":870.748},"radius":19.030476,"depth":2592,"water":2381,"is_shaded":false,"larvae":[]},{"at":{"x":645.71564,"y":111.616425},"radius":18.9362,"depth":5165,"water":4954,"is_shaded":false,"larvae":[]},{"at":{"x":73.01461,"y":861.6807},"radius":18.843037,"depth":2160,"water":1949,"is_shaded":false,"larvae":[]},{"at":{"x":1101.3098,"y":308.62122},"radius":18.750992,"depth":2352,"water":2141,"is_shaded":false,"larvae":[]},{"at":{"x":754.30927,"y":203.87236},"radius":18.660063,"depth":5563,"water":5352,"is_shaded":false,"larvae":[]},{"at":{"x":1725.715,"y":914.9958},"radius":18.570248,"depth":4861,"water":4650,"is_shaded":false,"larvae":[]},{"at":{"x":1239.9224,"y":34.85071},"radius":18.48155,"depth":4729,"water":4518,"is_shaded":false,"larvae":[]},{"at":{"x":853.0562,"y":910.87396},"radius":18.393967,"depth":4238,"water":4027,"is_shaded":false,"larvae":[]},{"at":{"x":1499.699,"y":624.9683},"radius":18.3075,"depth":2990,"water":2779,"is_shaded":false,"larvae":[]},{"at":{"x":814.7217,"y":228.56985},"radius":18.222149,"depth":2890,"water":2679,"is_shaded":false,"larvae":[]},{"at":{"x":1721.2563,"y":706.505},"radius":18.137913,"depth":5032,"water":4821,"is_shaded":false,"larvae":[]},{"at":{"x":737.1187,"y":142.9117},"radius":18.054792,"depth":2913,"water":2702,"is_shaded":false,"larvae":[]},{"at":{"x":107.017265,"y":319.088},"radius":17.97279,"depth":3097,"water":2886,"is_shaded":false,"larvae":[]},{"at":{"x":1760.6205,"y":771.9208},"radius":17.891901,"depth":5166,"water":4955,"is_shaded":false,"larvae":[]},{"at":{"x":658.56366,"y":957.8491},"radius":17.812128,"depth":4627,"water":4416,"is_shaded":false,"larvae":[]},{"at":{"x":1464.403,"y":294.83984},"radius":17.73347,"depth":4396,"water":4185,"is_shaded":false,"larvae":[]},{"at":{"x":1321.6797,"y":108.11917},"radius":17.65593,"depth":4795,"water":4584,"is_shaded":false,"larvae":[]},{"at":{"x":690.0871,"y":1073.4689},"radius":17.579504,"depth":3876,"water":3665,"is_shaded":false,"larvae":[]},{"at":{"x":961.7369,"y":534.67346},"radius":17.504194,"depth":2421,"water":2210,"is_shaded":false,"larvae":[]},{"at":{"x":1795.941,"y":256.27142},"radius":17.43,"depth":3703,"water":3492,"is_shaded":false,"larvae":[]},{"at":{"x":1109.8871,"y":970.907},"radius":17.356922,"depth":4194,"water":3983,"is_shaded":false,"larvae":[13648,13648,13648]},{"at":{"x":282.85757,"y":183.554},"radius":17.28496,"depth":5036,"water":4825,"is_shaded":false,"larvae":[]},{"at":{"x":184.01726,"y":268.8109},"radius":17.214111,"depth":2199,"water":1988,"is_shaded":false,"larvae":[]},{"at":{"x":70.08843,"y":550.05133},"radius":17.14438,"depth":2450,"water":2239,"is_shaded":false,"larvae":[]},{"at":{"x":1168.2833,"y":143.07489},"radius":17.075764,"depth":5168,"water":4957,"is_shaded":false,"larvae":[]},{"at":{"x":980.9137,"y":1119.705},"radius":17.008265,"depth":2144,"water":1933,"is_shaded":false,"larvae":[]},{"at":{"x":419.7357,"y":87.19516},"radius":16.94188,"depth":2155,"water":1944,"is_shaded":false,"larvae":[]},{"at":{"x":946.8619,"y":618.49854},"radius":16.876612,"depth":5838,"water":5627,"is_shaded":false,"larvae":[]},{"at":{"x":1203.4473,"y":888.11273},"radius":16.812458,"depth":4732,"water":4521,"is_shaded":false,"larvae":[]},{"at":{"x":1521.9895,"y":816.36774},"radius":16.749422,"depth":5594,"water":5383,"is_shaded":false,"larvae":[]},{"at":{"x":1183.9846,"y":529.51917},"radius":16.6875,"depth":4462,"water":4251,"is_shaded":false,"larvae":[13641,13641,13641]},{"at":{"x":1578.2313,"y":498.3521},"radius":16.626694,"depth":4448,"water":4237,"is_shaded":false,"larvae":[]},{"at":{"x":1639.2382,"y":973.82367},"radius":16.567005,"depth":4994,"water":4783,"is_shaded":false,"larvae":[]},{"at":{"x":1786.3081,"y":676.06213},"radius":16.50843,"depth":2155,"water":1944,"is_shaded":false,"larvae":[]},{"at":{"x":692.7739,"y":571.7302},"radius":16.450972,"depth":3975,"water":3764,"is_shaded":false,"larvae":[]},{"at":{"x":1553.4889,"y":396.72357},"radius":16.394629,"depth":5670,"water":5459,"is_shaded":false,"larvae":[]},{"at":{"x":1002.3481,"y":824.9034},"radius":16.339401,"depth":3017,"water":2806,"is_shaded":false,"larvae":[]},{"at":{"x":749.6805,"y":420.60977},"radius":16.28529,"depth":5999,"water":5788,"is_shaded":false,"larvae":[]},{"at":{"x":883.09674,"y":379.51498},"radius":16.232292,"depth":5669,"water":5458,"is_shaded":false,"larvae":[]},{"at":{"x":535.07117,"y":1119.6552},"radius":16.180412,"depth":3366,"water":3155,"is_shaded":false,"larvae":[]},{"at":{"x":137.3346,"y":880.1589},"radius":16.129648,"depth":3848,"water":3637,"is_shaded":false,"larvae":[]},{"at":{"x":1612.5948,"y":340.18304},"radius":16.08,"depth":2583,"water":2372,"is_shaded":false,"larvae":[]},{"at":{"x":1811.445,"y":725.6634},"radius":16.031467,"depth":2371,"water":2160,"is_shaded":false,"larvae":[]},{"at":{"x":1625.3851,"y":523.1703},"radius":15.98405,"depth":2770,"water":2559,"is_shaded":false,"larvae":[]},{"at":{"x":339.90506,"y":511.47067},"radius":15.937748,"depth":1972,"water":1761,"is_shaded":false,"larvae":[]},{"at":{"x":671.38727,"y":480.4169},"radius":15.892562,"depth":5802,"water":5591,"is_shaded":false,"larvae":[]},{"at":{"x":1345.9963,"y":1112.2684},"radius":15.848492,"depth":3624,"water":3413,"is_shaded":false,"larvae":[]},{"at":{"x":413.87775,"y":988.86237},"radius":15.805537,"depth":5943,"water":5732,"is_shaded":false,"larvae":[]},{"at":{"x":137.13466,"y":28.864649},"radius":15.763699,"depth":2654,"water":2443,"is_shaded":false,"larvae":[]},{"at":{"x":986.03735,"y":342.30157},"radius":15.722976,"depth":4489,"water":4278,"is_shaded":false,"larvae":[]},{"at":{"x":421.25192,"y":1120.39},"radius":15.683368,"depth":1791,"water":1580,"is_shaded":false,"larvae":[]},{"at":{"x":939.57587,"y":256.58536},"radius":15.644876,"depth":2644,"water":2433,"is_shaded":false,"larvae":[]},{"at":{"x":1564.4613,"y":881.4154},"radius":15.6075,"depth":4312,"water":4101,"is_shaded":false,"larvae":[]},{"at":{"x":164.63034,"y":955.18256},"radius":15.571239,"depth":2745,"water":2534,"is_shaded":false,"larvae":[]},{"at":{"x":1448.0232,"y":59.067234},"radius":15.536095,"depth":5568,"water":5357,"is_shaded":false,"larvae":[]},{"at":{"x":1075.6675,"y":196.65425},"radius":15.502066,"depth":1956,"water":1745,"is_shaded":false,"larvae":[]},{"at":{"x":725.1573,"y":522.40283},"radius":15.469152,"depth":4473,"water":4262,"is_shaded":false,"larvae":[]},{"at":{"x":921.60583,"y":196.47926},"radius":15.437355,"depth":5870,"water":5659,"is_shaded":false,"larvae":[]},{"at":{"x":1383.4451,"y":940.18304},"radius":15.406673,"depth":1984,"water":1773,"is_shaded":false,"larvae":[]},{"at":{"x":913.2039,"y":324.7997},"radius":15.377108,"depth":4577,"water":4366,"is_shaded":false,"larvae":[]},{"at":{"x":362.8513,"y":1124.7394},"radius":15.348657,"depth":2567,"water":2356,"is_shaded":false,"larvae":[13672,13672]},{"at":{"x":805.7766,"y":45.01921},"radius":15.321322,"depth":4923,"water":4712,"is_shaded":false,"larvae":[]},{"at":{"x":437.31906,"y":166.82442},"radius":15.295103,"depth":4072,"water":3861,"is_shaded":false,"larvae":[]},{"at":{"x":1677.1248,"y":742.2544},"radius":15.27,"depth":4775,"water":4564,"is_shaded":false,"larvae":[]},{"at":{"x":876.91766,"y":659.1862},"radius":15.246013,"depth":3242,"water":3031,"is_shaded":false,"larvae":[]},{"at":{"x":825.08655,"y":694.2433},"radius":15.223141,"depth":5860,"water":5649,"is_shaded":false,"larvae":[]},{"at":{"x":112.25896,"y":944.37164},"radius":15.201385,"depth":3622,"water":3411,"is_shaded":false,"larvae":[]},{"at":{"x":1595.9775,"y":943.5371},"radius":15.180744,"depth":5635,"water":5424,"is_shaded":false,"larvae":[]},{"at":{"x":604.1365,"y":490.37003},"radius":15.161219,"depth":4791,"water":4580,"is_shaded":false,"larvae":[]},{"at":{"x":1401.9595,"y":281.87943},"radius":15.14281,"depth":2525,"water":2314,"is_shaded":false,"larvae":[]},{"at":{"x":1735.039,"y":225.40067},"radius":15.125517,"depth":4137,"water":3926,"is_shaded":false,"larvae":[]},{"at":{"x":1478.3414,"y":1124.6266},"radius":15.109339,"depth":3444,"water":3233,"is_shaded":false,"larvae":[]},{"at":{"x":1360.7034,"y":69.03009},"radius":15.094276,"depth":4674,"water":4463,"is_shaded":false,"larvae":[]},{"at":{"x":577.3684,"y":828.70435},"radius":15.080331,"depth":2407,"water":2196,"is_shaded":false,"larvae":[13673,13673]},{"at":{"x":1688.4939,"y":290.80005},"radius":15.0675,"depth":4436,"water":4225,"is_shaded":false,"larvae":[]},{"at":{"x":801.657,"y":432.0818},"radius":15.055785,"depth":3687,"water":3476,"is_shaded":false,"larvae":[]},{"at":{"x":1043.5223,"y":970.1756},"radius":15.045186,"depth":2504,"water":2293,"is_shaded":false,"larvae":[]},{"at":{"x":1767.1581,"y":109.64602},"radius":15.035703,"depth":4569,"water":4358,"is_shaded":false,"larvae":[]},{"at":{"x":348.76648,"y":46.20429},"radius":15.027335,"depth":4981,"water":4770,"is_shaded":false,"larvae":[]},{"at":{"x":1036.9293,"y":919.7552},"radius":15.020082,"depth":2806,"water":2595,"is_shaded":false,"larvae":[]},{"at":{"x":1296.7615,"y":1072.6212},"radius":15.013947,"depth":2470,"water":2259,"is_shaded":false,"larvae":[]},{"at":{"x":1814.1672,"y":571.1076},"radius":15.008925,"depth":4126,"water":3915,"is_shaded":false,"larvae":[]},{"at":{"x":1212.8344,"y":416.95987},"radius":15.005021,"depth":4408,"water":4197,"is_shaded":false,"larvae":[]},{"at":{"x":407.17697,"y":233.49875},"radius":15.002232,"depth":2903,"water":2692,"is_shaded":false,"larvae":[]},{"at":{"x":1523.8293,"y":324.60577},"radius":15.000558,"depth":5170,"water":4959,"is_shaded":false,"larvae":[]},{"at":{"x":897.18243,"y":570.4719},"radius":24.97972,"depth":5500,"water":5390,"is_shaded":false,"larvae":[]}],"nursery":{"ledger":{"mothers":[[898,{"name":"Fauna","family":"hasty","carried":62,"eggs":{"unlaid":0,"developing":23,"eaten":25,"dried":0,"starved":14,"grown":0},"finds":[{"puddle":61,"larvae":0,"tadpoles":0,"room":1,"dry_risk":100},{"puddle":217,"larvae":0,"tadpoles":0,"room":1,"dry_risk":100},{"puddle":97,"larvae":3,"tadpoles":0,"room":26,"dry_risk":95},{"puddle":123,"larvae":5,"tadpoles":0,"room":12,"dry_risk":95}],"nests":[{"puddle":97,"laid":62,"developing":23,"grown":0}]}],[863,{"name":"Stella","family":"loner","carried":63,"eggs":{"unlaid":0,"developing":33,"eaten":20,"dried":0,"starved":10,"grown":0},"finds":[{"puddle":97,"larvae":3,"tadpoles":0,"room":26,"dry_risk":91},{"puddle":98,"larvae":0,"tadpoles":0,"room":1,"dry_risk":100},{"puddle":73,"larvae":6,"tadpoles":0,"room":37,"dry_risk":71},{"puddle":204,"larvae":0,"tadpoles":0,"room":1,"dry_risk":100},{"puddle":45,"larvae":0,"tadpoles":0,"room":1,"dry_risk":100}],"nests":[{"puddle":97,"laid":63,"developing":33,"grown":0}]}],[896,{"name":"Otti","family":"hasty","carried":59,"eggs":{"unlaid":0,"developing":39,"eaten":0,"dried":10,"starved":10,"grown":0},"finds":[{"puddle":73,"larvae":6,"tadpoles":0,"room":37,"dry_risk":64},{"puddle":204,"larvae":0,"tadpoles":0,"room":1,"dry_risk":100},{"puddle":150,"larvae":0,"tadpoles":0,"room":1,"dry_risk":100},{"puddle":219,"larvae":0,"tadpoles":12,"room":5,"dry_risk":95},{"puddle":170,"larvae":2,"tadpoles":0,"room":9,"dry_risk":95}],"nests":[{"puddle":219,"laid":10,"developing":0,"grown":0},{"puddle":170,"laid":49,"developing":39,"grown":0}]}],[806,{"name":"Irma","family":"loner","carried":48,"eggs":{"unlaid":0,"developing":7,"eaten":9,"dried":0,"starved":32,"grown":0},"finds":[{"puddle":151,"larvae":0,"tadpoles":38,"room":20,"dry_risk":47},{"puddle":141,"larvae":1,"tadpoles":26,"room":22,"dry_risk":57},{"puddle":109,"larvae":0,"tadpoles":92,"room":35,"dry_risk":20},{"puddle":159,"larvae":0,"tadpoles":18,"room":19,"dry_risk":44},{"puddle":47,"larvae":0,"tadpoles":48,"room":44,"dry_risk":95}],"nests":[{"puddle":159,"laid":10,"developing":0,"grown":0},{"puddle":109,"laid":38,"developing":7,"grown":0}]}],[843,{"name":"Sorrel","family":"wary","carried":59,"eggs":{"unlaid":0,"developing":56,"eaten":3,"dried":0,"starved":0,"grown":0},"finds":[{"puddle":115,"larvae":0,"tadpoles":0,"room":1,"dry_risk":100},{"puddle":75,"larvae":0,"tadpoles":16,"room":29,"dry_risk":95},{"puddle":88,"larvae":0,"tadpoles":0,"room":1,"dry_risk":100},{"puddle":79,"larvae":2,"tadpoles":52,"room":22,"dry_risk":95},{"puddle":152,"larvae":0,"tadpoles":0,"room":1,"dry_risk":100}],"nests":[{"puddle":75,"laid":59,"developing":56,"grown":0}]}],[837,{"name":"Ava","family":"hasty","carried":60,"eggs":{"unlaid":0,"developing":9,"eaten":3,"dried":0,"starved":48,"grown":0},"finds":[{"puddle":109,"larvae":0,"tadpoles":32,"room":35,"dry_risk":16}],"nests":[{"puddle":109,"laid":60,"developing":9,"grown":0}]}],[861,{"name":"Nuria","family":"loner","carried":62,"eggs":{"unlaid":0,"developing":61,"eaten":0,"dried":0,"starved":1,"grown":0},"finds":[{"puddle":16,"larvae":0,"tadpoles":15,"room":67,"dry_risk":91},{"puddle":162,"larvae":0,"tadpoles":39,"room":11,"dry_risk":95},{"puddle":153,"larvae":0,"tadpoles":0,"room":1,"dry_risk":100},{"puddle":33,"larvae":3,"tadpoles":0,"room":32,"dry_risk":95},{"puddle":210,"larvae":0,"tadpoles":0,"room":1,"dry_risk":100}],"nests":[{"puddle":16,"laid":45,"developing":44,"grown":0},{"puddle":33,"laid":17,"developing":17,"grown":0}]}],[860,{"name":"Eira","family":"loner","carried":57,"eggs":{"unlaid":0,"developing":51,"eaten":6,"dried":0,"starved":0,"grown":0},"finds":[{"puddle":7,"larvae":0,"tadpoles":61,"room":81,"dry_risk":78},{"puddle":167,"larvae":0,"tadpoles":11,"room":5,"dry_risk":95},{"puddle":202,"larvae":2,"tadpoles":0,"room":7,"dry_risk":95},{"puddle":187,"larvae":0,"tadpoles":0,"room":1,"dry_risk":100},{"puddle":57,"larvae":1,"tadpoles":0,"room":39,"dry_risk":95}],"nests":[{"puddle":57,"laid":57,"developing":51,"grown":0}]}],[842,{"name":"Poppy","family":"wary","carried":65,"eggs":{"unlaid":0,"developing":55,"eaten":0,"dried":0,"starved":10,"grown":0},"finds":[{"puddle":172,"larvae":0,"tadpoles":0,"room":11,"dry_risk":95},{"puddle":210,"larvae":0,"tadpoles":0,"room":1,"dry_risk":100},{"puddle":134,"larvae":0,"tadpoles":0,"room":1,"dry_risk":100},{"puddle":33,"larvae":3,"tadpoles":0,"room":30,"dry_risk":95},{"puddle":173,"larvae":0,"tadpoles":9,"room":8,"dry_risk":95}],"nests":[{"puddle":172,"laid":14,"developing":14,"grown":0},{"puddle":173,"laid":51,"developing":41,"grown":0}]}],[789,{"name":"Mina","family":"wary","carried":49,"eggs":{"unlaid":0,"developing":0,"eaten":2,"dried":0,"starved":11,"grown":36},"finds":[{"puddle":149,"larvae":0,"tadpoles":35,"room":21,"dry_risk":61},{"puddle":65,"larvae":4,"tadpoles":0,"room":36,"dry_risk":95},{"puddle":174,"larvae":0,"tadpoles":14,"room":12,"dry_risk":95},{"puddle":72,"larvae":1,"tadpoles":0,"room":57,"dry_risk":0},{"puddle":182,"larvae":0,"tadpoles":23,"room":18,"dry_risk":30}],"nests":[{"puddle":72,"laid":49,"developing":0,"grown":36}]}],[857,{"name":"Lucia","family":"loner","carried":52,"eggs":{"unlaid":0,"developing":45,"eaten":5,"dried":0,"starved":2,"grown":0},"finds":[{"puddle":111,"larvae":0,"tadpoles":23,"room":15,"dry_risk":95},{"puddle":110,"larvae":0,"tadpoles":0,"room":1,"dry_risk":100},{"puddle":40,"larvae":0,"tadpoles":20,"room":56,"dry_risk":64},{"puddle":59,"larvae":0,"tadpoles":0,"room":37,"dry_risk":95},{"puddle":175,"larvae":0,"tadpoles":0,"room":1,"dry_risk":100}],"nests":[{"puddle":59,"laid":33,"developing":31,"grown":0},{"puddle":40,"laid":19,"developing":14,"grown":0}]}],[888,{"name":"Uxia","family":"hedger","carried":50,"eggs":{"unlaid":0,"developing":38,"eaten":0,"dried":0,"starved":12,"grown":0},"finds":[{"puddle":85,"larvae":3,"tadpoles":24,"room":23,"dry_risk":95},{"puddle":127,"larvae":0,"tadpoles":0,"room":1,"dry_risk":100},{"puddle":8,"larvae":4,"tadpoles":0,"room":63,"dry_risk":95},{"puddle":189,"larvae":0,"tadpoles":8,"room":7,"dry_risk":95},{"puddle":207,"larvae":0,"tadpoles":0,"room":1,"dry_risk":100}],"nests":[{"puddle":189,"laid":50,"developing":38,"grown":0}]}],[887,{"name":"Runa","family":"hedger","carried":57,"eggs":{"unlaid":0,"developing":55,"eaten":0,"dried":0,"starved":2,"grown":0},"finds":[{"puddle":17,"larvae":1,"tadpoles":22,"room":64,"dry_risk":95},{"puddle":129,"larvae":6,"tadpoles":0,"room":11,"dry_risk":95},{"puddle":136,"larvae":0,"tadpoles":16,"room":9,"dry_risk":95},{"puddle":146,"larvae":0,"tadpoles":0,"room":1,"dry_risk":100},{"puddle":102,"larvae":0,"tadpoles":0,"room":1,"dry_risk":100}],"nests":[{"puddle":17,"laid":20,"developing":20,"grown":0},{"puddle":136,"laid":37,"developing":35,"grown":0}]}],[886,{"name":"Cedra","family":"hedger","carried":49,"eggs":{"unlaid":0,"developing":49,"eaten":0,"dried":0,"starved":0,"grown":0},"finds":[{"puddle":51,"larvae":3,"tadpoles":37,"room":12,"dry_risk":95},{"puddle":16,"larvae":0,"tadpoles":15,"room":65,"dry_risk":95},{"puddle":60,"larvae":0,"tadpoles":83,"room":17,"dry_risk":95},{"puddle":165,"larvae":0,"tadpoles":0,"room":1,"dry_risk":100}],"nests":[{"puddle":16,"laid":20,"developing":20,"grown":0},{"puddle":60,"laid":29,"developing":29,"grown":0}]}],[885,{"name":"Bibi","family":"hedger","carried":63,"eggs":{"unlaid":0,"developing":30,"eaten":32,"dried":0,"starved":1,"grown":0},"finds":[{"puddle":40,"larvae":0,"tadpoles":0,"room":58,"dry_risk":47},{"puddle":76,"larvae":0,"tadpoles":15,"room":27,"dry_risk":95},{"puddle":50,"larvae":0,"tadpoles":0,"room":1,"dry_risk":100},{"puddle":22,"larvae":0,"tadpoles":20,"room":57,"dry_risk":95},{"puddle":110,"larvae":0,"tadpoles":0,"room":1,"dry_risk":100}],"nests":[{"puddle":40,"laid":20,"developing":12,"grown":0},{"puddle":22,"laid":20,"developing":8,"grown":0},{"puddle":76,"laid":23,"developing":10,"grown":0}]}],[788,{"name":"Linnea","family":"wary","carried":47,"eggs":{"unlaid":0,"developing":0,"eaten":20,"dried":20,"starved":0,"grown":7},"finds":[{"puddle":161,"larvae":0,"tadpoles":0,"room":1,"dry_risk":100},{"puddle":17,"larvae":1,"tadpoles":0,"room":107,"dry_risk":20},{"puddle":92,"larvae":0,"tadpoles":0,"room":16,"dry_risk":95},{"puddle":197,"larvae":2,"tadpoles":0,"room":13,"dry_risk":95},{"puddle":112,"larvae":0,"tadpoles":30,"room":19,"dry_risk":95}],"nests":[{"puddle":92,"laid":20,"developing":0,"grown":0},{"puddle":17,"laid":27,"developing":0,"grown":7}]}],[828,{"name":"Dulce","family":"hedger","carried":45,"eggs":{"unlaid":0,"developing":0,"eaten":5,"dried":25,"starved":1,"grown":14},"finds":[{"puddle":75,"larvae":3,"tadpoles":0,"room":53,"dry_risk":20},{"puddle":214,"larvae":1,"tadpoles":7,"room":7,"dry_risk":95},{"puddle":211,"larvae":0,"tadpoles":15,"room":2,"dry_risk":95},{"puddle":155,"larvae":0,"tadpoles":13,"room":17,"dry_risk":95},{"puddle":93,"larvae":3,"tadpoles":0,"room":32,"dry_risk":95}],"nests":[{"puddle":75,"laid":20,"developing":0,"grown":14},{"puddle":155,"laid":25,"developing":0,"grown":0}]}],[884,{"name":"Suki","family":"hedger","carried":45,"eggs":{"unlaid":0,"developing":45,"eaten":0,"dried":0,"starved":0,"grown":0},"finds":[{"puddle":7,"larvae":0,"tadpoles":61,"room":82,"dry_risk":74},{"puddle":106,"larvae":0,"tadpoles":0,"room":1,"dry_risk":100},{"puddle":206,"larvae":0,"tadpoles":0,"room":1,"dry_risk":100},{"puddle":113,"larvae":0,"tadpoles":0,"room":1,"dry_risk":100},{"puddle":15,"larvae":0,"tadpoles":0,"room":42,"dry_risk":95}],"nests":[{"puddle":15,"laid":20,"developing":20,"grown":0},{"puddle":7,"laid":25,"developing":25,"grown":0}]}],[804,{"name":"Dora","family":"loner","carried":51,"eggs":{"unlaid":0,"developing":0,"eaten":23,"dried":0,"starved":6,"grown":22},"finds":[{"puddle":147,"larvae":0,"tadpoles":0,"room":13,"dry_risk":95},{"puddle":20,"larvae":0,"tadpoles":0,"room":110,"dry_risk":0},{"puddle":81,"larvae":2,"tadpoles":34,"room":46,"dry_risk":37}],"nests":[{"puddle":20,"laid":51,"developing":0,"grown":22}]}],[882,{"name":"Nieve","family":"hedger","carried":60,"eggs":{"unlaid":0,"developing":33,"eaten":7,"dried":20,"starved":0,"grown":0},"finds":[{"puddle":22,"larvae":0,"tadpoles":20,"room":59,"dry_risk":95},{"puddle":50,"larvae":0,"tadpoles":0,"room":1,"dry_risk":100},{"puddle":76,"larvae":0,"tadpoles":3,"room":26,"dry_risk":95},{"puddle":77,"larvae":0,"tadpoles":29,"room":13,"dry_risk":95}],"nests":[{"puddle":76,"laid":20,"developing":0,"grown":0},{"puddle":22,"laid":20,"developing":13,"grown":0},{"puddle":77,"laid":20,"developing":20,"grown":0}]}],[803,{"name":"Yuki","family":"loner","carried":63,"eggs":{"unlaid":0,"developing":4,"eaten":18,"dried":13,"starved":28,"grown":0},"finds":[{"puddle":109,"larvae":0,"tadpoles":0,"room":36,"dry_risk":3},{"puddle":159,"larvae":0,"tadpoles":0,"room":20,"dry_risk":30},{"puddle":14,"larvae":2,"tadpoles":26,"room":105,"dry_risk":30},{"puddle":190,"larvae":0,"tadpoles":0,"room":1,"dry_risk":100},{"puddle":29,"larvae":0,"tadpoles":0,"room":71,"dry_risk":95}],"nests":[{"puddle":109,"laid":32,"developing":4,"grown":0},{"puddle":159,"laid":18,"developing":0,"grown":0},{"puddle":29,"laid":13,"developing":0,"grown":0}]}],[856,{"name":"Avena","family":"loner","carried":54,"eggs":{"unlaid":0,"developing":54,"eaten":0,"dried":0,"starved":0,"grown":0},"finds":[{"puddle":3,"larvae":0,"tadpoles":0,"room":57,"dry_risk":95},{"puddle":82,"larvae":0,"tadpoles":0,"room":1,"dry_risk":100},{"puddle":143,"larvae":0,"tadpoles":0,"room":1,"dry_risk":100},{"puddle":80,"larvae":0,"tadpoles":0,"room":1,"dry_risk":100}],"nests":[{"puddle":3,"laid":54,"developing":54,"grown":0}]}],[855,{"name":"Trini","family":"wary","carried":51,"eggs":{"unlaid":0,"developing":43,"eaten":0,"dried":0,"starved":8,"grown":0},"finds":[{"puddle":207,"larvae":3,"tadpoles":0,"room":1,"dry_risk":95},{"puddle":151,"larvae":0,"tadpoles":21,"room":3,"dry_risk":95},{"puddle":141,"larvae":1,"tadpoles":0,"room":2,"dry_risk":95},{"puddle":14,"larvae":0,"tadpoles":49,"room":38,"dry_risk":95},{"puddle":159,"larvae":2,"tadpoles":0,"room":6,"dry_risk":95}],"nests":[{"puddle":141,"laid":51,"developing":43,"grown":0}]}],[878,{"name":"Honey","family":"prudent","carried":53,"eggs":{"unlaid":0,"developing":52,"eaten":0,"dried":0,"starved":1,"grown":0},"finds":[{"puddle":76,"larvae":0,"tadpoles":20,"room":25,"dry_risk":95},{"puddle":77,"larvae":0,"tadpoles":25,"room":11,"dry_risk":95},{"puddle":182,"larvae":0,"tadpoles":94,"room":9,"dry_risk":95},{"puddle":72,"larvae":0,"tadpoles":42,"room":36,"dry_risk":78}],"nests":[{"puddle":72,"laid":53,"developing":52,"grown":0}]}],[854,{"name":"Ivy","family":"wary","carried":54,"eggs":{"unlaid":0,"developing":53,"eaten":0,"dried":0,"starved":1,"grown":0},"finds":[{"puddle":165,"larvae":0,"tadpoles":0,"room":1,"dry_risk":100},{"puddle":60,"larvae":0,"tadpoles":94,"room":19,"dry_risk":95},{"puddle":114,"larvae":0,"tadpoles":0,"room":1,"dry_risk":100},{"puddle":58,"larvae":5,"tadpoles":0,"room":44,"dry_risk":74},{"puddle":184,"larvae":0,"tadpoles":0,"room":1,"dry_risk":100}],"nests":[{"puddle":60,"laid":54,"developing":53,"grown":0}]}],[822,{"name":"Aura","family":"prudent","carried":50,"eggs":{"unlaid":0,"developing":3,"eaten":1,"dried":20,"starved":26,"grown":0},"finds":[{"puddle":189,"larvae":0,"tadpoles":19,"room":17,"dry_risk":16},{"puddle":207,"larvae":3,"tadpoles":0,"room":15,"dry_risk":57},{"puddle":151,"larvae":0,"tadpoles":38,"room":20,"dry_risk":44},{"puddle":141,"larvae":1,"tadpoles":26,"room":22,"dry_risk":57},{"puddle":109,"larvae":0,"tadpoles":92,"room":35,"dry_risk":20}],"nests":[{"puddle":189,"laid":10,"developing":0,"grown":0},{"puddle":109,"laid":10,"developing":3,"grown":0},{"puddle":151,"laid":30,"developing":0,"grown":0}]}],[821,{"name":"Sofia","family":"prudent","carried":60,"eggs":{"unlaid":0,"developing":22,"eaten":0,"dried":0,"starved":28,"grown":10},"finds":[{"puddle":84,"larvae":2,"tadpoles":7,"room":49,"dry_risk":10},{"puddle":200,"larvae":6,"tadpoles":0,"room":16,"dry_risk":27},{"puddle":199,"larvae":0,"tadpoles":10,"room":10,"dry_risk":95},{"puddle":18,"larvae":0,"tadpoles":0,"room":85,"dry_risk":95}],"nests":[{"puddle":84,"laid":60,"developing":22,"grown":10}]}],[876,{"name":"Jolie","family":"prudent","carried":62,"eggs":{"unlaid":0,"developing":62,"eaten":0,"dried":0,"starved":0,"grown":0},"finds":[{"puddle":53,"larvae":1,"tadpoles":0,"room":38,"dry_risk":95},{"puddle":205,"larvae":0,"tadpoles":0,"room":1,"dry_risk":100},{"puddle":209,"larvae":0,"tadpoles":0,"room":1,"dry_risk":100},{"puddle":120,"larvae":0,"tadpoles":0,"room":1,"dry_risk":100},{"puddle":101,"larvae":0,"tadpoles":0,"room":1,"dry_risk":100}],"nests":[{"puddle":53,"laid":62,"developing":62,"grown":0}]}],[853,{"name":"Heidi","family":"wary","carried":50,"eggs":{"unlaid":0,"developing":48,"eaten":0,"dried":0,"starved":2,"grown":0},"finds":[{"puddle":143,"larvae":0,"tadpoles":0,"room":1,"dry_risk":100},{"puddle":80,"larvae":0,"tadpoles":0,"room":1,"dry_risk":100},{"puddle":178,"larvae":0,"tadpoles":0,"room":1,"dry_risk":100},{"puddle":166,"larvae":0,"tadpoles":0,"room":1,"dry_risk":100},{"puddle":3,"larvae":0,"tadpoles":0,"room":55,"dry_risk":95}],"nests":[{"puddle":3,"laid":50,"developing":48,"grown":0}]}],[874,{"name":"Fleur","family":"prudent","carried":58,"eggs":{"unlaid":0,"developing":34,"eaten":18,"dried":0,"starved":6,"grown":0},"finds":[{"puddle":28,"larvae":0,"tadpoles":0,"room":52,"dry_risk":91},{"puddle":24,"larvae":1,"tadpoles":60,"room":71,"dry_risk":37},{"puddle":90,"larvae":0,"tadpoles":38,"room":24,"dry_risk":95},{"puddle":203,"larvae":0,"tadpoles":0,"room":3,"dry_risk":95},{"puddle":180,"larvae":3,"tadpoles":0,"room":9,"dry_risk":95}],"nests":[{"puddle":24,"laid":58,"developing":34,"grown":0}]}],[795,{"name":"June","family":"wary","carried":61,"eggs":{"unlaid":0,"developing":3,"eaten":25,"dried":0,"starved":3,"grown":30},"finds":[{"puddle":24,"larvae":1,"tadpoles":0,"room":102,"dry_risk":0},{"puddle":43,"larvae":6,"tadpoles":0,"room":63,"dry_risk":95},{"puddle":66,"larvae":0,"tadpoles":47,"room":47,"dry_risk":95},{"puddle":147,"larvae":0,"tadpoles":0,"room":11,"dry_risk":95}],"nests":[{"puddle":24,"laid":61,"developing":3,"grown":30}]}],[872,{"name":"Luz","family":"prudent","carried":65,"eggs":{"unlaid":0,"developing":65,"eaten":0,"dried":0,"starved":0,"grown":0},"finds":[{"puddle":159,"larvae":2,"tadpoles":2,"room":7,"dry_risk":95},{"puddle":14,"larvae":0,"tadpoles":0,"room":41,"dry_risk":95},{"puddle":141,"larvae":1,"tadpoles":0,"room":2,"dry_risk":95},{"puddle":109,"larvae":0,"tadpoles":69,"room":21,"dry_risk":95},{"puddle":67,"larvae":2,"tadpoles":0,"room":37,"dry_risk":95}],"nests":[{"puddle":14,"laid":65,"developing":65,"grown":0}]}],[871,{"name":"Azalea","family":"prudent","carried":63,"eggs":{"unlaid":0,"developing":27,"eaten":0,"dried":32,"starved":4,"grown":0},"finds":[{"puddle":148,"larvae":0,"tadpoles":57,"room":9,"dry_risk":95},{"puddle":145,"larvae":0,"tadpoles":0,"room":8,"dry_risk":95},{"puddle":198,"larvae":0,"tadpoles":9,"room":3,"dry_risk":95},{"puddle":69,"larvae":0,"tadpoles":0,"room":1,"dry_risk":100},{"puddle":99,"larvae":0,"tadpoles":0,"room":24,"dry_risk":95}],"nests":[{"puddle":99,"laid":31,"developing":27,"grown":0},{"puddle":145,"laid":32,"developing":0,"grown":0}]}],[851,{"name":"Yuna","family":"wary","carried":53,"eggs":{"unlaid":0,"developing":36,"eaten":6,"dried":0,"starved":11,"grown":0},"finds":[{"puddle":159,"larvae":2,"tadpoles":2,"room":7,"dry_risk":95},{"puddle":109,"larvae":0,"tadpoles":79,"room":21,"dry_risk":95},{"puddle":67,"larvae":2,"tadpoles":0,"room":38,"dry_risk":95},{"puddle":190,"larvae":0,"tadpoles":0,"room":1,"dry_risk":100},{"puddle":47,"larvae":0,"tadpoles":0,"room":1,"dry_risk":100}],"nests":[{"puddle":109,"laid":53,"developing":36,"grown":0}]}],[869,{"name":"Rue","family":"prudent","carried":58,"eggs":{"unlaid":0,"developing":37,"eaten":21,"dried":0,"starved":0,"grown":0},"finds":[{"puddle":4,"larvae":4,"tadpoles":0,"room":102,"dry_risk":20},{"puddle":18,"larvae":0,"tadpoles":0,"room":1,"dry_risk":100},{"puddle":199,"larvae":0,"tadpoles":0,"room":1,"dry_risk":100},{"puddle":200,"larvae":3,"tadpoles":0,"room":8,"dry_risk":95},{"puddle":71,"larvae":0,"tadpoles":0,"room":1,"dry_risk":100}],"nests":[{"puddle":4,"laid":58,"developing":37,"grown":0}]}],[868,{"name":"Carmen","family":"prudent","carried":61,"eggs":{"unlaid":0,"developing":53,"eaten":0,"dried":0,"starved":8,"grown":0},"finds":[{"puddle":162,"larvae":0,"tadpoles":46,"room":11,"dry_risk":91},{"puddle":153,"larvae":0,"tadpoles":0,"room":1,"dry_risk":100},{"puddle":16,"larvae":0,"tadpoles":15,"room":67,"dry_risk":91},{"puddle":60,"larvae":0,"tadpoles":97,"room":19,"dry_risk":95},{"puddle":165,"larvae":0,"tadpoles":0,"room":1,"dry_risk":100}],"nests":[{"puddle":16,"laid":61,"developing":53,"grown":0}]}],[850,{"name":"Xia","family":"wary","carried":64,"eggs":{"unlaid":0,"developing":38,"eaten":24,"dried":0,"starved":2,"grown":0},"finds":[{"puddle":22,"larvae":0,"tadpoles":20,"room":59,"dry_risk":95},{"puddle":110,"larvae":0,"tadpoles":0,"room":1,"dry_risk":100},{"puddle":111,"larvae":0,"tadpoles":21,"room":14,"dry_risk":95},{"puddle":108,"larvae":0,"tadpoles":0,"room":1,"dry_risk":100},{"puddle":83,"larvae":0,"tadpoles":42,"room":24,"dry_risk":95}],"nests":[{"puddle":22,"laid":64,"developing":38,"grown":0}]}],[866,{"name":"Zora","family":"loner","carried":49,"eggs":{"unlaid":0,"developing":41,"eaten":0,"dried":0,"starved":8,"grown":0},"finds":[{"puddle":163,"larvae":0,"tadpoles":0,"room":2,"dry_risk":95},{"puddle":34,"larvae":0,"tadpoles":0,"room":1,"dry_risk":100},{"puddle":78,"larvae":0,"tadpoles":0,"room":1,"dry_risk":100},{"puddle":91,"larvae":0,"tadpoles":25,"room":27,"dry_risk":95}],"nests":[{"puddle":163,"laid":49,"developing":41,"grown":0}]}],[794,{"name":"Gwen","family":"wary","carried":61,"eggs":{"unlaid":0,"developing":0,"eaten":0,"dried":0,"starved":1,"grown":60},"finds":[{"puddle":7,"larvae":0,"tadpoles":0,"room":125,"dry_risk":0},{"puddle":131,"larvae":0,"tadpoles":0,"room":1,"dry_risk":100},{"puddle":124,"larvae":0,"tadpoles":0,"room":29,"dry_risk":33}],"nests":[{"puddle":7,"laid":61,"developing":0,"grown":60}]}],[809,{"name":"Lirio","family":"loner","carried":57,"eggs":{"unlaid":0,"developing":0,"eaten":20,"dried":0,"starved":4,"grown":33},"finds":[{"puddle":147,"larvae":0,"tadpoles":0,"room":14,"dry_risk":95},{"puddle":20,"larvae":0,"tadpoles":0,"room":111,"dry_risk":0},{"puddle":66,"larvae":0,"tadpoles":47,"room":49,"dry_risk":91}],"nests":[{"puddle":20,"laid":57,"developing":0,"grown":33}]}],[864,{"name":"Kim","family":"loner","carried":45,"eggs":{"unlaid":0,"developing":27,"eaten":17,"dried":0,"starved":1,"grown":0},"finds":[{"puddle":44,"larvae":5,"tadpoles":35,"room":52,"dry_risk":84},{"puddle":96,"larvae":3,"tadpoles":0,"room":22,"dry_risk":95},{"puddle":91,"larvae":0,"tadpoles":0,"room":28,"dry_risk":91},{"puddle":34,"larvae":0,"tadpoles":0,"room":1,"dry_risk":100},{"puddle":78,"larvae":0,"tadpoles":0,"room":1,"dry_risk":100}],"nests":[{"puddle":91,"laid":25,"developing":15,"grown":0},{"puddle":96,"laid":20,"developing":12,"grown":0}]}],[899,{"name":"Garza","family":"wary","carried":47,"eggs":{"unlaid":16,"developing":31,"eaten":0,"dried":0,"starved":0,"grown":0},"finds":[{"puddle":184,"larvae":0,"tadpoles":0,"room":24,"dry_risk":0},{"puddle":194,"larvae":0,"tadpoles":29,"room":23,"dry_risk":0},{"puddle":186,"larvae":0,"tadpoles":0,"room":23,"dry_risk":44}],"nests":[{"puddle":184,"laid":31,"developing":31,"grown":0}]}],[900,{"name":"Jill","family":"wary","carried":47,"eggs":{"unlaid":0,"developing":47,"eaten":0,"dried":0,"starved":0,"grown":0},"finds":[{"puddle":176,"larvae":0,"tadpoles":0,"room":25,"dry_risk":44},{"puddle":70,"larvae":0,"tadpoles":0,"room":74,"dry_risk":23},{"puddle":170,"larvae":0,"tadpoles":40,"room":26,"dry_risk":0}],"nests":[{"puddle":70,"laid":47,"developing":47,"grown":0}]}],[901,{"name":"Darya","family":"wary","carried":55,"eggs":{"unlaid":0,"developing":55,"eaten":0,"dried":0,"starved":0,"grown":0},"finds":[{"puddle":178,"larvae":0,"tadpoles":0,"room":24,"dry_risk":33},{"puddle":63,"larvae":0,"tadpoles":0,"room":81,"dry_risk":0},{"puddle":70,"larvae":0,"tadpoles":0,"room":73,"dry_risk":23}],"nests":[{"puddle":63,"laid":55,"developing":55,"grown":0}]}],[902,{"name":"Hope","family":"wary","carried":62,"eggs":{"unlaid":0,"developing":62,"eaten":0,"dried":0,"starved":0,"grown":0},"finds":[{"puddle":108,"larvae":1,"tadpoles":0,"room":46,"dry_risk":74},{"puddle":83,"larvae":0,"tadpoles":0,"room":63,"dry_risk":0},{"puddle":103,"larvae":0,"tadpoles":58,"room":50,"dry_risk":0}],"nests":[{"puddle":83,"laid":62,"developing":62,"grown":0}]}],[903,{"name":"Imani","family":"wary","carried":46,"eggs":{"unlaid":46,"developing":0,"eaten":0,"dried":0,"starved":0,"grown":0},"finds":[{"puddle":7,"larvae":0,"tadpoles":25,"room":159,"dry_risk":0}],"nests":[]}],[904,{"name":"Tuva","family":"wary","carried":46,"eggs":{"unlaid":46,"developing":0,"eaten":0,"dried":0,"starved":0,"grown":0},"finds":[{"puddle":96,"larvae":1,"tadpoles":13,"room":54,"dry_risk":0},{"puddle":91,"larvae":1,"tadpoles":15,"room":57,"dry_risk":0}],"nests":[]}],[905,{"name":"Ebba","family":"wary","carried":59,"eggs":{"unlaid":0,"developing":59,"eaten":0,"dried":0,"starved":0,"grown":0},"finds":[{"puddle":133,"larvae":0,"tadpoles":0,"room":36,"dry_risk":67},{"puddle":208,"larvae":2,"tadpoles":0,"room":22,"dry_risk":64},{"puddle":0,"larvae":4,"tadpoles":0,"room":174,"dry_risk":0},{"puddle":95,"larvae":0,"tadpoles":0,"room":54,"dry_risk":44}],"nests":[{"puddle":95,"laid":59,"developing":59,"grown":0}]}],[906,{"name":"Nala","family":"wary","carried":59,"eggs":{"unlaid":59,"developing":0,"eaten":0,"dried":0,"starved":0,"grown":0},"finds":[{"puddle":132,"larvae":0,"tadpoles":0,"room":36,"dry_risk":0},{"puddle":192,"larvae":0,"tadpoles":0,"room":23,"dry_risk":0}],"nests":[]}],[907,{"name":"Peony","family":"wary","carried":61,"eggs":{"unlaid":19,"developing":42,"eaten":0,"dried":0,"starved":0,"grown":0},"finds":[{"puddle":167,"larvae":0,"tadpoles":0,"room":26,"dry_risk":0},{"puddle":202,"larvae":0,"tadpoles":0,"room":22,"dry_risk":0},{"puddle":140,"larvae":0,"tadpoles":0,"room":33,"dry_risk":0}],"nests":[{"puddle":140,"laid":42,"developing":42,"grown":0}]}],[908,{"name":"Signe","family":"wary","carried":51,"eggs":{"unlaid":51,"developing":0,"eaten":0,"dried":0,"starved":0,"grown":0},"finds":[{"puddle":56,"larvae":0,"tadpoles":0,"room":87,"dry_risk":30},{"puddle":20,"larvae":2,"tadpoles":0,"room":137,"dry_risk":0}],"nests":[]}],[909,{"name":"Bonnie","family":"wary","carried":60,"eggs":{"unlaid":0,"developing":60,"eaten":0,"dried":0,"starved":0,"grown":0},"finds":[{"puddle":116,"larvae":0,"tadpoles":0,"room":43,"dry_risk":0},{"puddle":216,"larvae":0,"tadpoles":0,"room":22,"dry_risk":10},{"puddle":63,"larvae":0,"tadpoles":0,"room":81,"dry_risk":0}],"nests":[{"puddle":63,"laid":60,"developing":60,"grown":0}]}],[910,{"name":"Cielo","family":"wary","carried":53,"eggs":{"unlaid":53,"developing":0,"eaten":0,"dried":0,"starved":0,"grown":0},"finds":[{"puddle":150,"larvae":0,"tadpoles":0,"room":30,"dry_risk":16}],"nests":[]}],[911,{"name":"Raina","family":"wary","carried":49,"eggs":{"unlaid":49,"developing":0,"eaten":0,"dried":0,"starved":0,"grown":0},"finds":[{"puddle":150,"larvae":0,"tadpoles":0,"room":30,"dry_risk":16}],"nests":[]}],[912,{"name":"Anouk","family":"wary","carried":63,"eggs":{"unlaid":0,"developing":63,"eaten":0,"dried":0,"starved":0,"grown":0},"finds":[{"puddle":147,"larvae":0,"tadpoles":20,"room":31,"dry_risk":30},{"puddle":81,"larvae":0,"tadpoles":20,"room":65,"dry_risk":0},{"puddle":20,"larvae":2,"tadpoles":0,"room":137,"dry_risk":0}],"nests":[{"puddle":81,"laid":63,"developing":63,"grown":0}]}],[913,{"name":"Liana","family":"loner","carried":48,"eggs":{"unlaid":48,"developing":0,"eaten":0,"dried":0,"starved":0,"grown":0},"finds":[{"puddle":95,"larvae":0,"tadpoles":59,"room":53,"dry_risk":47},{"puddle":39,"larvae":5,"tadpoles":0,"room":108,"dry_risk":0}],"nests":[]}],[914,{"name":"Mei","family":"loner","carried":58,"eggs":{"unlaid":58,"developing":0,"eaten":0,"dried":0,"starved":0,"grown":0},"finds":[{"puddle":171,"larvae":0,"tadpoles":0,"room":25,"dry_risk":40}],"nests":[]}],[915,{"name":"Alba","family":"loner","carried":45,"eggs":{"unlaid":21,"developing":24,"eaten":0,"dried":0,"starved":0,"grown":0},"finds":[{"puddle":166,"larvae":0,"tadpoles":0,"room":27,"dry_risk":3},{"puddle":80,"larvae":0,"tadpoles":0,"room":65,"dry_risk":27},{"puddle":143,"larvae":0,"tadpoles":0,"room":32,"dry_risk":40}],"nests":[{"puddle":166,"laid":24,"developing":24,"grown":0}]}],[916,{"name":"Bruma","family":"loner","carried":58,"eggs":{"unlaid":0,"developing":58,"eaten":0,"dried":0,"starved":0,"grown":0},"finds":[{"puddle":25,"larvae":4,"tadpoles":0,"room":130,"dry_risk":0},{"puddle":155,"larvae":3,"tadpoles":0,"room":29,"dry_risk":6},{"puddle":93,"larvae":0,"tadpoles":0,"room":56,"dry_risk":13}],"nests":[{"puddle":93,"laid":58,"developing":58,"grown":0}]}],[917,{"name":"Cala","family":"loner","carried":51,"eggs":{"unlaid":51,"developing":0,"eaten":0,"dried":0,"starved":0,"grown":0},"finds":[],"nests":[]}],[918,{"name":"Dalia","family":"loner","carried":45,"eggs":{"unlaid":45,"developing":0,"eaten":0,"dried":0,"starved":0,"grown":0},"finds":[{"puddle":153,"larvae":0,"tadpoles":0,"room":29,"dry_risk":67},{"puddle":16,"larvae":0,"tadpoles":117,"room":143,"dry_risk":0}],"nests":[]}],[919,{"name":"Elma","family":"loner","carried":47,"eggs":{"unlaid":47,"developing":0,"eaten":0,"dried":0,"starved":0,"grown":0},"finds":[{"puddle":44,"larvae":6,"tadpoles":0,"room":102,"dry_risk":0},{"puddle":32,"larvae":0,"tadpoles":0,"room":116,"dry_risk":27}],"nests":[]}],[920,{"name":"Flora","family":"loner","carried":45,"eggs":{"unlaid":45,"developing":0,"eaten":0,"dried":0,"starved":0,"grown":0},"finds":[{"puddle":113,"larvae":0,"tadpoles":0,"room":44,"dry_risk":30},{"puddle":181,"larvae":0,"tadpoles":0,"room":24,"dry_risk":30}],"nests":[]}],[921,{"name":"Gala","family":"loner","carried":50,"eggs":{"unlaid":0,"developing":50,"eaten":0,"dried":0,"starved":0,"grown":0},"finds":[{"puddle":30,"larvae":0,"tadpoles":0,"room":121,"dry_risk":13},{"puddle":115,"larvae":0,"tadpoles":73,"room":43,"dry_risk":71},{"puddle":88,"larvae":0,"tadpoles":0,"room":59,"dry_risk":23}],"nests":[{"puddle":30,"laid":50,"developing":50,"grown":0}]}],[922,{"name":"Hiedra","family":"loner","carried":65,"eggs":{"unlaid":27,"developing":38,"eaten":0,"dried":0,"starved":0,"grown":0},"finds":[{"puddle":205,"larvae":0,"tadpoles":0,"room":22,"dry_risk":6},{"puddle":120,"larvae":0,"tadpoles":0,"room":41,"dry_risk":27},{"puddle":209,"larvae":0,"tadpoles":0,"room":22,"dry_risk":6}],"nests":[{"puddle":209,"laid":19,"developing":19,"grown":0},{"puddle":205,"laid":19,"developing":19,"grown":0}]}],[923,{"name":"Iris","family":"loner","carried":53,"eggs":{"unlaid":0,"developing":53,"eaten":0,"dried":0,"starved":0,"grown":0},"finds":[{"puddle":217,"larvae":0,"tadpoles":0,"room":22,"dry_risk":0},{"puddle":60,"larvae":0,"tadpoles":82,"room":84,"dry_risk":0},{"puddle":165,"larvae":3,"tadpoles":0,"room":27,"dry_risk":0},{"puddle":61,"larvae":0,"tadpoles":0,"room":82,"dry_risk":23}],"nests":[{"puddle":217,"laid":19,"developing":19,"grown":0},{"puddle":61,"laid":34,"developing":34,"grown":0}]}],[924,{"name":"Jara","family":"loner","carried":63,"eggs":{"unlaid":63,"developing":0,"eaten":0,"dried":0,"starved":0,"grown":0},"finds":[{"puddle":199,"larvae":0,"tadpoles":0,"room":22,"dry_risk":37}],"nests":[]}],[925,{"name":"Kira","family":"prudent","carried":59,"eggs":{"unlaid":31,"developing":28,"eaten":0,"dried":0,"starved":0,"grown":0},"finds":[{"puddle":183,"larvae":0,"tadpoles":20,"room":24,"dry_risk":40},{"puddle":128,"larvae":0,"tadpoles":20,"room":37,"dry_risk":33},{"puddle":213,"larvae":0,"tadpoles":0,"room":22,"dry_risk":0}],"nests":[{"puddle":213,"laid":28,"developing":28,"grown":0}]}],[926,{"name":"Luna","family":"prudent","carried":62,"eggs":{"unlaid":62,"developing":0,"eaten":0,"dried":0,"starved":0,"grown":0},"finds":[{"puddle":65,"larvae":0,"tadpoles":0,"room":79,"dry_risk":27},{"puddle":72,"larvae":0,"tadpoles":53,"room":73,"dry_risk":0},{"puddle":174,"larvae":0,"tadpoles":0,"room":25,"dry_risk":30},{"puddle":185,"larvae":0,"tadpoles":58,"room":22,"dry_risk":95}],"nests":[]}],[927,{"name":"Malva","family":"prudent","carried":61,"eggs":{"unlaid":0,"developing":61,"eaten":0,"dried":0,"starved":0,"grown":0},"finds":[{"puddle":61,"larvae":0,"tadpoles":0,"room":84,"dry_risk":6},{"puddle":217,"larvae":0,"tadpoles":0,"room":22,"dry_risk":0},{"puddle":74,"larvae":0,"tadpoles":0,"room":71,"dry_risk":0}],"nests":[{"puddle":74,"laid":61,"developing":61,"grown":0}]}],[928,{"name":"Nube","family":"prudent","carried":48,"eggs":{"unlaid":0,"developing":48,"eaten":0,"dried":0,"starved":0,"grown":0},"finds":[{"puddle":194,"larvae":0,"tadpoles":0,"room":23,"dry_risk":0},{"puddle":186,"larvae":0,"tadpoles":0,"room":24,"dry_risk":30},{"puddle":126,"larvae":0,"tadpoles":0,"room":39,"dry_risk":6}],"nests":[{"puddle":194,"laid":29,"developing":29,"grown":0},{"puddle":126,"laid":19,"developing":19,"grown":0}]}],[929,{"name":"Oliva","family":"prudent","carried":63,"eggs":{"unlaid":63,"developing":0,"eaten":0,"dried":0,"starved":0,"grown":0},"finds":[],"nests":[]}],[930,{"name":"Perla","family":"prudent","carried":45,"eggs":{"unlaid":0,"developing":45,"eaten":0,"dried":0,"starved":0,"grown":0},"finds":[{"puddle":95,"larvae":0,"tadpoles":0,"room":54,"dry_risk":37},{"puddle":208,"larvae":2,"tadpoles":0,"room":21,"dry_risk":67},{"puddle":31,"larvae":0,"tadpoles":0,"room":119,"dry_risk":0}],"nests":[{"puddle":31,"laid":45,"developing":45,"grown":0}]}],[931,{"name":"Quina","family":"prudent","carried":51,"eggs":{"unlaid":0,"developing":51,"eaten":0,"dried":0,"starved":0,"grown":0},"finds":[{"puddle":52,"larvae":0,"tadpoles":0,"room":94,"dry_risk":3},{"puddle":10,"larvae":6,"tadpoles":0,"room":156,"dry_risk":0},{"puddle":158,"larvae":0,"tadpoles":0,"room":28,"dry_risk":57}],"nests":[{"puddle":52,"laid":51,"developing":51,"grown":0}]}],[932,{"name":"Rosa","family":"prudent","carried":58,"eggs":{"unlaid":0,"developing":58,"eaten":0,"dried":0,"starved":0,"grown":0},"finds":[{"puddle":52,"larvae":0,"tadpoles":0,"room":93,"dry_risk":6},{"puddle":111,"larvae":0,"tadpoles":0,"room":46,"dry_risk":0},{"puddle":103,"larvae":0,"tadpoles":0,"room":50,"dry_risk":0}],"nests":[{"puddle":103,"laid":58,"developing":58,"grown":0}]}],[933,{"name":"Selva","family":"prudent","carried":53,"eggs":{"unlaid":53,"developing":0,"eaten":0,"dried":0,"starved":0,"grown":0},"finds":[{"puddle":67,"larvae":2,"tadpoles":0,"room":77,"dry_risk":0},{"puddle":13,"larvae":1,"tadpoles":68,"room":149,"dry_risk":0},{"puddle":190,"larvae":0,"tadpoles":0,"room":22,"dry_risk":95}],"nests":[]}],[934,{"name":"Tila","family":"prudent","carried":52,"eggs":{"unlaid":0,"developing":52,"eaten":0,"dried":0,"starved":0,"grown":0},"finds":[{"puddle":156,"larvae":0,"tadpoles":0,"room":29,"dry_risk":0},{"puddle":112,"larvae":0,"tadpoles":0,"room":45,"dry_risk":20},{"puddle":197,"larvae":0,"tadpoles":0,"room":23,"dry_risk":10}],"nests":[{"puddle":156,"laid":37,"developing":37,"grown":0},{"puddle":197,"laid":15,"developing":15,"grown":0}]}],[935,{"name":"Uva","family":"prudent","carried":61,"eggs":{"unlaid":0,"developing":61,"eaten":0,"dried":0,"starved":0,"grown":0},"finds":[{"puddle":188,"larvae":0,"tadpoles":59,"room":23,"dry_risk":30},{"puddle":201,"larvae":0,"tadpoles":0,"room":22,"dry_risk":16},{"puddle":54,"larvae":0,"tadpoles":0,"room":90,"dry_risk":10}],"nests":[{"puddle":54,"laid":61,"developing":61,"grown":0}]}],[936,{"name":"Vega","family":"prudent","carried":62,"eggs":{"unlaid":0,"developing":62,"eaten":0,"dried":0,"starved":0,"grown":0},"finds":[{"puddle":109,"larvae":2,"tadpoles":73,"room":47,"dry_risk":0},{"puddle":141,"larvae":0,"tadpoles":48,"room":33,"dry_risk":0},{"puddle":14,"larvae":0,"tadpoles":65,"room":147,"dry_risk":0}],"nests":[{"puddle":14,"laid":62,"developing":62,"grown":0}]}],[937,{"name":"Willa","family":"prudent","carried":63,"eggs":{"unlaid":27,"developing":36,"eaten":0,"dried":0,"starved":0,"grown":0},"finds":[{"puddle":159,"larvae":0,"tadpoles":0,"room":28,"dry_risk":0},{"puddle":109,"larvae":2,"tadpoles":62,"room":47,"dry_risk":0},{"puddle":141,"larvae":0,"tadpoles":44,"room":33,"dry_risk":0}],"nests":[{"puddle":159,"laid":36,"developing":36,"grown":0}]}],[938,{"name":"Xana","family":"prudent","carried":61,"eggs":{"unlaid":17,"developing":44,"eaten":0,"dried":0,"starved":0,"grown":0},"finds":[{"puddle":146,"larvae":0,"tadpoles":0,"room":31,"dry_risk":33},{"puddle":139,"larvae":0,"tadpoles":0,"room":34,"dry_risk":0},{"puddle":55,"larvae":0,"tadpoles":0,"room":88,"dry_risk":30}],"nests":[{"puddle":139,"laid":44,"developing":44,"grown":0}]}],[939,{"name":"Yuca","family":"hedger","carried":65,"eggs":{"unlaid":45,"developing":20,"eaten":0,"dried":0,"starved":0,"grown":0},"finds":[{"puddle":164,"larvae":0,"tadpoles":0,"room":27,"dry_risk":0}],"nests":[{"puddle":164,"laid":20,"developing":20,"grown":0}]}],[940,{"name":"Zarza","family":"hedger","carried":57,"eggs":{"unlaid":37,"developing":20,"eaten":0,"dried":0,"starved":0,"grown":0},"finds":[{"puddle":22,"larvae":5,"tadpoles":66,"room":134,"dry_risk":0},{"puddle":50,"larvae":0,"tadpoles":0,"room":94,"dry_risk":20}],"nests":[{"puddle":50,"laid":20,"developing":20,"grown":0}]}],[941,{"name":"Brisa","family":"hedger","carried":57,"eggs":{"unlaid":0,"developing":57,"eaten":0,"dried":0,"starved":0,"grown":0},"finds":[{"puddle":147,"larvae":0,"tadpoles":0,"room":31,"dry_risk":23},{"puddle":81,"larvae":0,"tadpoles":0,"room":65,"dry_risk":0},{"puddle":20,"larvae":2,"tadpoles":0,"room":137,"dry_risk":0}],"nests":[{"puddle":147,"laid":20,"developing":20,"grown":0},{"puddle":81,"laid":20,"developing":20,"grown":0},{"puddle":20,"laid":17,"developing":17,"grown":0}]}],[942,{"name":"Ceiba","family":"hedger","carried":62,"eggs":{"unlaid":62,"developing":0,"eaten":0,"dried":0,"starved":0,"grown":0},"finds":[],"nests":[]}],[943,{"name":"Duna","family":"hedger","carried":45,"eggs":{"unlaid":0,"developing":45,"eaten":0,"dried":0,"starved":0,"grown":0},"finds":[{"puddle":175,"larvae":0,"tadpoles":0,"room":25,"dry_risk":13},{"puddle":188,"larvae":0,"tadpoles":59,"room":23,"dry_risk":40},{"puddle":201,"larvae":0,"tadpoles":0,"room":22,"dry_risk":27}],"nests":[{"puddle":175,"laid":20,"developing":20,"grown":0},{"puddle":201,"laid":25,"developing":25,"grown":0}]}],[944,{"name":"Gota","family":"hedger","carried":63,"eggs":{"unlaid":13,"developing":50,"eaten":0,"dried":0,"starved":0,"grown":0},"finds":[{"puddle":17,"larvae":0,"tadpoles":20,"room":143,"dry_risk":0},{"puddle":129,"larvae":0,"tadpoles":0,"room":38,"dry_risk":0},{"puddle":136,"larvae":0,"tadpoles":36,"room":35,"dry_risk":0}],"nests":[{"puddle":17,"laid":20,"developing":20,"grown":0},{"puddle":129,"laid":20,"developing":20,"grown":0},{"puddle":136,"laid":10,"developing":10,"grown":0}]}],[945,{"name":"Lima","family":"hedger","carried":55,"eggs":{"unlaid":15,"developing":40,"eaten":0,"dried":0,"starved":0,"grown":0},"finds":[{"puddle":183,"larvae":0,"tadpoles":0,"room":24,"dry_risk":33},{"puddle":128,"larvae":0,"tadpoles":0,"room":37,"dry_risk":30}],"nests":[{"puddle":183,"laid":20,"developing":20,"grown":0},{"puddle":128,"laid":20,"developing":20,"grown":0}]}],[946,{"name":"Menta","family":"hedger","carried":45,"eggs":{"unlaid":15,"developing":30,"eaten":0,"dried":0,"starved":0,"grown":0},"finds":[{"puddle":217,"larvae":0,"tadpoles":0,"room":22,"dry_risk":3},{"puddle":74,"larvae":0,"tadpoles":61,"room":71,"dry_risk":0},{"puddle":97,"larvae":6,"tadpoles":62,"room":54,"dry_risk":0}],"nests":[{"puddle":217,"laid":20,"developing":20,"grown":0},{"puddle":74,"laid":10,"developing":10,"grown":0}]}],[947,{"name":"Nuez","family":"hedger","carried":58,"eggs":{"unlaid":38,"developing":20,"eaten":0,"dried":0,"starved":0,"grown":0},"finds":[{"puddle":36,"larvae":0,"tadpoles":0,"room":111,"dry_risk":13}],"nests":[{"puddle":36,"laid":20,"developing":20,"grown":0}]}],[948,{"name":"Ola","family":"hedger","carried":47,"eggs":{"unlaid":47,"developing":0,"eaten":0,"dried":0,"starved":0,"grown":0},"finds":[],"nests":[]}],[949,{"name":"Palma","family":"hasty","carried":59,"eggs":{"unlaid":0,"developing":59,"eaten":0,"dried":0,"starved":0,"grown":0},"finds":[{"puddle":188,"larvae":0,"tadpoles":0,"room":23,"dry_risk":27}],"nests":[{"puddle":188,"laid":59,"developing":59,"grown":0}]}],[950,{"name":"Ruda","family":"hasty","carried":78,"eggs":{"unlaid":0,"developing":78,"eaten":0,"dried":0,"starved":0,"grown":0},"finds":[{"puddle":118,"larvae":0,"tadpoles":0,"room":42,"dry_risk":0}],"nests":[{"puddle":118,"laid":78,"developing":78,"grown":0}]}],[951,{"name":"Sol","family":"hasty","carried":58,"eggs":{"unlaid":0,"developing":58,"eaten":0,"dried":0,"starved":0,"grown":0},"finds":[{"puddle":185,"larvae":0,"tadpoles":0,"room":24,"dry_risk":84}],"nests":[{"puddle":185,"laid":58,"developing":58,"grown":0}]}],[952,{"name":"Abril","family":"hasty","carried":68,"eggs":{"unlaid":0,"developing":68,"eaten":0,"dried":0,"starved":0,"grown":0},"finds":[{"puddle":13,"larvae":1,"tadpoles":0,"room":149,"dry_risk":0}],"nests":[{"puddle":13,"laid":68,"developing":68,"grown":0}]}],[953,{"name":"Laia","family":"hasty","carried":65,"eggs":{"unlaid":0,"developing":65,"eaten":0,"dried":0,"starved":0,"grown":0},"finds":[{"puddle":45,"larvae":0,"tadpoles":0,"room":100,"dry_risk":13}],"nests":[{"puddle":45,"laid":65,"developing":65,"grown":0}]}],[954,{"name":"Mabel","family":"hasty","carried":73,"eggs":{"unlaid":0,"developing":73,"eaten":0,"dried":0,"starved":0,"grown":0},"finds":[{"puddle":115,"larvae":0,"tadpoles":0,"room":44,"dry_risk":61}],"nests":[{"puddle":115,"laid":73,"developing":73,"grown":0}]}],[955,{"name":"Bea","family":"hasty","carried":67,"eggs":{"unlaid":0,"developing":67,"eaten":0,"dried":0,"starved":0,"grown":0},"finds":[{"puddle":156,"larvae":0,"tadpoles":0,"room":29,"dry_risk":0}],"nests":[{"puddle":156,"laid":67,"developing":67,"grown":0}]}]],"carried":54723,"survivors":[[[114,"hedger"],35],[[1,"prudent"],54],[[30,"hedger"],109],[[124,"hedger"],34],[[8,"loner"],132],[[43,"hedger"],67],[[57,"prudent"],324],[[10,"hedger"],65],[[170,"hedger"],28],[[12,"hedger"],7],[[210,"hasty"],9],[[145,"loner"],45],[[3,"hedger"],25],[[63,"prudent"],49],[[53,"hasty"],67],[[81,"hedger"],84],[[44,"prudent"],7],[[61,"hedger"],57],[[22,"prudent"],112],[[54,"hedger"],50],[[74,"wary"],56],[[127,"wary"],31],[[87,"prudent"],106],[[19,"loner"],25],[[72,"loner"],64],[[19,"wary"],25],[[91,"prudent"],42],[[84,"hedger"],20],[[155,"hedger"],33],[[148,"loner"],42],[[37,"loner"],83],[[19,"prudent"],63],[[75,"loner"],146],[[96,"wary"],42],[[104,"loner"],73],[[123,"hedger"],25],[[167,"hedger"],66],[[84,"wary"],125],[[150,"prudent"],14],[[59,"loner"],85],[[88,"wary"],133],[[66,"wary"],21],[[184,"hedger"],38],[[189,"wary"],42],[[182,"hedger"],29],[[162,"loner"],21],[[66,"hedger"],28],[[68,"prudent"],39],[[71,"wary"],36],[[100,"loner"],31],[[219,"prudent"],26],[[182,"loner"],27],[[103,"wary"],45],[[172,"hasty"],23],[[82,"wary"],20],[[93,"wary"],32],[[118,"hasty"],33],[[83,"wary"],137],[[83,"hasty"],48],[[165,"hasty"],10],[[103,"hedger"],58],[[84,"prudent"],22],[[83,"hedger"],27],[[197,"hasty"],18],[[149,"hasty"],24],[[164,"prudent"],48],[[142,"hasty"],23],[[71,"prudent"],21],[[100,"hedger"],32],[[200,"loner"],20],[[10,"hasty"],44],[[173,"hedger"],28],[[25,"prudent"],164],[[6,"loner"],8],[[2,"hasty"],36],[[202,"hedger"],36],[[18,"wary"],87],[[140,"loner"],24],[[11,"hedger"],15],[[39,"loner"],70],[[15,"loner"],60],[[52,"hedger"],67],[[20,"prudent"],69],[[175,"hedger"],22],[[116,"loner"],71],[[139,"hedger"],26],[[187,"hedger"],5],[[89,"prudent"],78],[[102,"hasty"],3],[[13,"prudent"],22],[[39,"hasty"],91],[[99,"loner"],99],[[26,"loner"],3],[[97,"hedger"],23],[[36,"hedger"],52],[[217,"hedger"],61],[[150,"hasty"],21],[[118,"hedger"],9],[[31,"wary"],157],[[14,"prudent"],104],[[85,"wary"],64],[[125,"hedger"],41],[[59,"prudent"],101],[[46,"hedger"],36],[[59,"hasty"],31],[[37,"hedger"],31],[[26,"wary"],8],[[74,"hedger"],47],[[201,"hasty"],18],[[90,"wary"],41],[[171,"hedger"],18],[[122,"hasty"],115],[[124,"prudent"],78],[[132,"hasty"],10],[[169,"hedger"],6],[[124,"wary"],21],[[164,"wary"],21],[[169,"wary"],15],[[0,"prudent"],135],[[93,"hedger"],40],[[129,"loner"],10],[[4,"wary"],10],[[140,"hedger"],20],[[81,"prudent"],85],[[6,"prudent"],58],[[32,"wary"],55],[[96,"loner"],41],[[72,"hasty"],51],[[23,"hedger"],18],[[51,"loner"],103],[[4,"hedger"],2],[[20,"hasty"],111],[[36,"wary"],27],[[53,"hedger"],78],[[99,"hedger"],20],[[97,"hasty"],42],[[9,"prudent"],117],[[151,"loner"],33],[[31,"hedger"],41],[[175,"prudent"],16],[[184,"loner"],17],[[118,"prudent"],27],[[45,"loner"],13],[[45,"prudent"],45],[[54,"prudent"],31],[[68,"wary"],27],[[72,"prudent"],191],[[74,"prudent"],121],[[162,"prudent"],28],[[100,"prudent"],30],[[152,"loner"],16],[[166,"wary"],16],[[111,"hasty"],19],[[79,"hasty"],57],[[79,"loner"],21],[[205,"hasty"],13],[[205,"hedger"],32],[[148,"hasty"],19],[[23,"hasty"],35],[[71,"hedger"],20],[[104,"hedger"],20],[[14,"hasty"],63],[[43,"hasty"],6],[[75,"hedger"],60],[[33,"hasty"],28],[[59,"wary"],76],[[173,"prudent"],52],[[85,"hedger"],30],[[88,"hedger"],80],[[18,"loner"],79],[[87,"hasty"],44],[[149,"hedger"],41],[[192,"hedger"],17],[[142,"hedger"],34],[[28,"loner"],116],[[30,"loner"],51],[[202,"prudent"],41],[[125,"wary"],27],[[201,"loner"],10],[[142,"loner"],44],[[197,"prudent"],16],[[32,"hasty"],39],[[181,"hasty"],11],[[62,"loner"],24],[[177,"wary"],9],[[33,"prudent"],6],[[164,"hasty"],22],[[85,"hasty"],44],[[47,"loner"],50],[[99,"prudent"],54],[[143,"wary"],15],[[42,"wary"],79],[[139,"wary"],58],[[61,"loner"],31],[[172,"hedger"],1],[[199,"wary"],16],[[94,"loner"],25],[[3,"wary"],28],[[54,"loner"],52],[[83,"loner"],29],[[80,"wary"],93],[[95,"loner"],50],[[101,"prudent"],45],[[83,"prudent"],50],[[156,"wary"],81],[[136,"loner"],42],[[145,"hedger"],11],[[79,"wary"],38],[[145,"hasty"],4],[[145,"wary"],2],[[144,"hedger"],21],[[144,"wary"],22],[[136,"prudent"],47],[[174,"prudent"],6],[[148,"hedger"],12],[[148,"wary"],11],[[148,"prudent"],33],[[212,"hedger"],44],[[64,"prudent"],2],[[1,"loner"],61],[[167,"wary"],27],[[26,"hasty"],3],[[25,"wary"],140],[[76,"hedger"],29],[[45,"hasty"],33],[[194,"hedger"],38],[[21,"loner"],65],[[154,"hedger"],27],[[140,"wary"],55],[[60,"prudent"],129],[[77,"hedger"],55],[[41,"prudent"],20],[[204,"loner"],38],[[120,"loner"],35],[[51,"hedger"],19],[[70,"loner"],59],[[81,"loner"],38],[[130,"hasty"],33],[[151,"hasty"],8],[[103,"prudent"],21],[[6,"wary"],106],[[32,"prudent"],48],[[87,"hedger"],9],[[27,"loner"],118],[[94,"hedger"],20],[[159,"hedger"],17],[[210,"prudent"],22],[[41,"wary"],16],[[155,"loner"],55],[[104,"hasty"],29],[[37,"wary"],35],[[113,"wary"],3],[[47,"hedger"],26],[[48,"wary"],87],[[101,"hedger"],58],[[52,"wary"],12],[[20,"hedger"],22],[[112,"prudent"],30],[[181,"hedger"],10],[[158,"wary"],36],[[60,"hedger"],22],[[147,"hedger"],28],[[134,"wary"],34],[[116,"hasty"],66],[[150,"loner"],42],[[216,"prudent"],22],[[106,"prudent"],30],[[214,"loner"],10],[[135,"hasty"],33],[[116,"prudent"],16],[[171,"loner"],30],[[211,"loner"],21],[[125,"prudent"],31],[[214,"hedger"],12],[[157,"wary"],19],[[171,"hasty"],19],[[147,"wary"],15],[[157,"hedger"],12],[[131,"loner"],4],[[207,"hasty"],20],[[106,"hedger"],23],[[213,"wary"],20],[[213,"prudent"],24],[[177,"hasty"],19],[[177,"loner"],9],[[35,"hasty"],53],[[71,"hasty"],15],[[5,"hedger"],20],[[0,"hasty"],29],[[51,"hasty"],70],[[109,"hedger"],3],[[82,"prudent"],54],[[117,"loner"],36],[[36,"hasty"],123],[[73,"prudent"],86],[[68,"hedger"],25],[[167,"prudent"],39],[[75,"hasty"],3],[[218,"loner"],18],[[74,"hasty"],22],[[34,"hasty"],75],[[139,"loner"],29],[[217,"hasty"],1],[[189,"loner"],2],[[55,"loner"],83],[[14,"wary"],74],[[53,"prudent"],99],[[86,"prudent"],15],[[197,"hedger"],19],[[17,"wary"],53],[[181,"wary"],16],[[86,"wary"],59],[[13,"loner"],52],[[67,"hasty"],66],[[66,"loner"],38],[[118,"loner"],20],[[52,"loner"],63],[[215,"wary"],18],[[161,"hedger"],14],[[112,"hedger"],16],[[30,"wary"],29],[[180,"loner"],19],[[32,"loner"],28],[[182,"prudent"],23],[[65,"prudent"],17],[[188,"wary"],19],[[133,"hedger"],16],[[191,"loner"],34],[[140,"prudent"],46],[[191,"hedger"],2],[[201,"wary"],7],[[143,"hedger"],9],[[201,"hedger"],2],[[143,"loner"],14],[[198,"prudent"],10],[[80,"loner"],18],[[80,"hedger"],8],[[24,"hedger"],20],[[17,"prudent"],61],[[5,"loner"],53],[[69,"prudent"],17],[[27,"hedger"],17],[[19,"hedger"],20],[[22,"wary"],36],[[58,"wary"],11],[[60,"loner"],43],[[207,"hedger"],15],[[180,"prudent"],9],[[150,"hedger"],2],[[127,"hedger"],10],[[49,"hedger"],60],[[156,"prudent"],8],[[175,"loner"],13],[[85,"loner"],47],[[93,"hasty"],12],[[25,"hedger"],17],[[106,"hasty"],25],[[8,"hedger"],50],[[82,"hasty"],90],[[191,"prudent"],12],[[104,"wary"],35],[[96,"prudent"],38],[[203,"prudent"],16],[[205,"wary"],17],[[124,"hasty"],24],[[167,"loner"],9],[[189,"hasty"],12],[[189,"hedger"],2],[[194,"prudent"],23],[[13,"wary"],28],[[196,"loner"],13],[[42,"hedger"],39],[[77,"hasty"],71],[[8,"wary"],86],[[152,"hedger"],16],[[53,"wary"],153],[[167,"hasty"],8],[[200,"wary"],21],[[212,"hasty"],22],[[3,"loner"],19],[[2,"loner"],17],[[67,"loner"],54],[[14,"loner"],47],[[57,"loner"],4],[[186,"prudent"],10],[[114,"loner"],27],[[129,"wary"],32],[[55,"wary"],10],[[48,"hedger"],52],[[59,"hedger"],14],[[39,"prudent"],52],[[125,"loner"],36],[[136,"wary"],12],[[15,"prudent"],14],[[79,"prudent"],107],[[202,"hasty"],31],[[127,"loner"],7],[[155,"wary"],24],[[170,"wary"],27],[[187,"loner"],6],[[106,"wary"],40],[[187,"hasty"],7],[[178,"hasty"],13],[[189,"prudent"],34],[[219,"hedger"],14],[[219,"wary"],37],[[7,"hedger"],3],[[69,"hasty"],13],[[16,"loner"],35],[[21,"hedger"],5],[[126,"hedger"],19],[[198,"loner"],7],[[24,"loner"],54],[[196,"hedger"],10],[[50,"hedger"],12],[[139,"prudent"],62],[[37,"prudent"],3],[[39,"hedger"],13],[[99,"wary"],21],[[129,"prudent"],17],[[97,"wary"],22],[[140,"hasty"],22],[[200,"hedger"],3],[[145,"prudent"],37],[[7,"prudent"],46],[[67,"wary"],12],[[24,"prudent"],55],[[58,"loner"],32],[[16,"prudent"],86],[[73,"wary"],57],[[16,"wary"],9],[[156,"loner"],6],[[2,"wary"],19],[[58,"hedger"],13],[[27,"wary"],54],[[86,"hedger"],16],[[46,"hasty"],46],[[2,"prudent"],16],[[104,"prudent"],46],[[49,"wary"],28],[[87,"wary"],54],[[79,"hedger"],52],[[196,"hasty"],3],[[89,"loner"],49],[[117,"wary"],76],[[62,"hedger"],20],[[17,"loner"],55],[[110,"hedger"],20],[[22,"hasty"],65],[[54,"wary"],95],[[31,"prudent"],52],[[195,"hedger"],20],[[47,"wary"],17],[[123,"loner"],24],[[65,"hasty"],35],[[28,"hedger"],20],[[22,"hedger"],57],[[29,"hedger"],20],[[68,"loner"],47],[[185,"hedger"],17],[[146,"hedger"],8],[[135,"loner"],29],[[192,"loner"],20],[[8,"prudent"],90],[[146,"loner"],8],[[159,"wary"],37],[[108,"hedger"],20],[[120,"wary"],33],[[81,"hasty"],30],[[152,"wary"],14],[[85,"prudent"],51],[[132,"loner"],30],[[18,"prudent"],37],[[154,"wary"],29],[[29,"loner"],19],[[89,"wary"],28],[[151,"wary"],31],[[111,"prudent"],45],[[118,"wary"],44],[[179,"hedger"],19],[[129,"hasty"],38],[[149,"wary"],28],[[114,"wary"],38],[[198,"wary"],24],[[209,"wary"],12],[[209,"prudent"],12],[[147,"hasty"],33],[[205,"prudent"],13],[[64,"hedger"],20],[[141,"prudent"],29],[[24,"wary"],56],[[38,"prudent"],64],[[20,"wary"],63],[[199,"loner"],18],[[75,"prudent"],5],[[40,"prudent"],62],[[163,"loner"],23],[[100,"hasty"],54],[[49,"hasty"],63],[[61,"wary"],52],[[92,"loner"],48],[[10,"wary"],63],[[216,"hedger"],19],[[42,"prudent"],40],[[166,"loner"],22],[[73,"loner"],13],[[182,"hasty"],9],[[131,"hedger"],20],[[116,"hedger"],20],[[102,"prudent"],41],[[9,"loner"],49],[[62,"wary"],58],[[146,"prudent"],10],[[10,"prudent"],58],[[168,"hedger"],4],[[176,"prudent"],7],[[165,"hedger"],16],[[97,"prudent"],24],[[203,"hasty"],24],[[150,"wary"],13],[[117,"hedger"],3],[[170,"prudent"],4],[[141,"wary"],12],[[188,"prudent"],14],[[63,"hasty"],63],[[111,"hedger"],25],[[40,"hedger"],20],[[42,"hasty"],43],[[38,"hedger"],18],[[5,"prudent"],13],[[162,"hedger"],20],[[87,"loner"],34],[[91,"wary"],44],[[126,"wary"],8],[[76,"loner"],45],[[149,"prudent"],6],[[117,"prudent"],5],[[151,"prudent"],4],[[173,"wary"],12],[[16,"hedger"],15],[[20,"loner"],55],[[7,"wary"],60],[[72,"wary"],36]],"retired":[{"unlaid":338,"developing":0,"eaten":1286,"dried":1564,"starved":2297,"grown":4424},{"unlaid":582,"developing":0,"eaten":2079,"dried":1270,"starved":1549,"grown":4087},{"unlaid":821,"developing":0,"eaten":2555,"dried":751,"starved":2262,"grown":5006},{"unlaid":267,"developing":0,"eaten":2106,"dried":1380,"starved":1524,"grown":3544},{"unlaid":428,"developing":0,"eaten":2118,"dried":1421,"starved":2754,"grown":2808}],"next_id":956},"broods":[{"mother":803,"nest":0,"puddle":109,"side":{"x":0.6709456,"y":0.7415065},"laid_at":10216,"growth":3271},{"mother":837,"nest":0,"puddle":109,"side":{"x":-0.4475053,"y":0.89428127},"laid_at":10251,"growth":3187},{"mother":821,"nest":0,"puddle":84,"side":{"x":0.3171067,"y":-0.94838995},"laid_at":10371,"growth":3559},{"mother":806,"nest":1,"puddle":109,"side":{"x":0.21986806,"y":0.9755297},"laid_at":10390,"growth":2913},{"mother":822,"nest":1,"puddle":109,"side":{"x":0.9999978,"y":-0.0021354416},"laid_at":10409,"growth":2917},{"mother":795,"nest":0,"puddle":24,"side":{"x":-0.95421743,"y":-0.299114},"laid_at":10476,"growth":3977},{"mother":885,"nest":0,"puddle":40,"side":{"x":0.999952,"y":-0.009802668},"laid_at":10894,"growth":2700},{"mother":871,"nest":0,"puddle":99,"side":{"x":-0.93695,"y":-0.34946334},"laid_at":10972,"growth":2300},{"mother":868,"nest":0,"puddle":16,"side":{"x":0.9617207,"y":-0.27403122},"laid_at":10996,"growth":2224},{"mother":885,"nest":1,"puddle":22,"side":{"x":0.6406401,"y":0.7678413},"laid_at":11002,"growth":2326},{"mother":864,"nest":0,"puddle":91,"side":{"x":-0.65955883,"y":0.75165296},"laid_at":11011,"growth":2226},{"mother":857,"nest":0,"puddle":59,"side":{"x":0.64305985,"y":-0.7658159},"laid_at":11018,"growth":2200},{"mother":874,"nest":0,"puddle":24,"side":{"x":0.9657859,"y":0.2593406},"laid_at":11018,"growth":2181},{"mother":853,"nest":0,"puddle":3,"side":{"x":0.87491786,"y":0.48427126},"laid_at":11061,"growth":2150},{"mother":898,"nest":0,"puddle":97,"side":{"x":-0.6836255,"y":-0.729833},"laid_at":11062,"growth":1807},{"mother":850,"nest":0,"puddle":22,"side":{"x":-0.99221313,"y":-0.12455143},"laid_at":11073,"growth":2053},{"mother":861,"nest":0,"puddle":16,"side":{"x":-0.8638411,"y":-0.5037642},"laid_at":11078,"growth":2059},{"mother":886,"nest":0,"puddle":16,"side":{"x":0.9625275,"y":-0.27118394},"laid_at":11078,"growth":2059},{"mother":887,"nest":0,"puddle":17,"side":{"x":0.85730815,"y":0.51480347},"laid_at":11086,"growth":2100},{"mother":882,"nest":1,"puddle":22,"side":{"x":0.4729233,"y":0.88110363},"laid_at":11088,"growth":2086},{"mother":854,"nest":0,"puddle":60,"side":{"x":-0.60255164,"y":-0.7980798},"laid_at":11092,"growth":2074},{"mother":864,"nest":1,"puddle":96,"side":{"x":-0.95136935,"y":0.30805254},"laid_at":11096,"growth":2100},{"mother":884,"nest":0,"puddle":15,"side":{"x":0.08786899,"y":0.996132},"laid_at":11099,"growth":2100},{"mother":896,"nest":1,"puddle":170,"side":{"x":-0.46762663,"y":-0.8839261},"laid_at":11105,"growth":1626},{"mother":869,"nest":0,"puddle":4,"side":{"x":0.9045316,"y":0.42640665},"laid_at":11107,"growth":2000},{"mother":857,"nest":1,"puddle":40,"side":{"x":-0.96412134,"y":0.26546192},"laid_at":11108,"growth":2000},{"mother":885,"nest":2,"puddle":76,"side":{"x":-0.83312225,"y":-0.5530889},"laid_at":11112,"growth":2000},{"mother":842,"nest":0,"puddle":172,"side":{"x":0.98050624,"y":-0.19648786},"laid_at":11114,"growth":2000},{"mother":863,"nest":0,"puddle":97,"side":{"x":0.47012419,"y":-0.8826002},"laid_at":11120,"growth":1686},{"mother":886,"nest":1,"puddle":60,"side":{"x":-0.7463685,"y":0.66553277},"laid_at":11120,"growth":2000},{"mother":851,"nest":0,"puddle":109,"side":{"x":0.016975658,"y":0.999856},"laid_at":11123,"growth":1701},{"mother":878,"nest":0,"puddle":72,"side":{"x":-0.67775077,"y":-0.7352917},"laid_at":11123,"growth":1976},{"mother":888,"nest":0,"puddle":189,"side":{"x":-0.99306273,"y":0.117586665},"laid_at":11127,"growth":1582},{"mother":876,"nest":0,"puddle":53,"side":{"x":0.9610413,"y":0.27640498},"laid_at":11129,"growth":2000},{"mother":861,"nest":1,"puddle":33,"side":{"x":0.85368466,"y":0.5207903},"laid_at":11130,"growth":2000},{"mother":856,"nest":0,"puddle":3,"side":{"x":0.47103745,"y":0.8821132},"laid_at":11133,"growth":1900},{"mother":860,"nest":0,"puddle":57,"side":{"x":0.5771579,"y":-0.8166325},"laid_at":11133,"growth":1900},{"mother":887,"nest":1,"puddle":136,"side":{"x":-0.99931735,"y":0.036944345},"laid_at":11138,"growth":1873},{"mother":855,"nest":0,"puddle":141,"side":{"x":-0.48200753,"y":0.876167},"laid_at":11140,"growth":1658},{"mother":872,"nest":0,"puddle":14,"side":{"x":-0.8724868,"y":-0.48863766},"laid_at":11152,"growth":1900},{"mother":882,"nest":2,"puddle":77,"side":{"x":-0.42639986,"y":-0.9045347},"laid_at":11165,"growth":1800},{"mother":842,"nest":1,"puddle":173,"side":{"x":-0.9519888,"y":0.30613264},"laid_at":11166,"growth":1486},{"mother":884,"nest":1,"puddle":7,"side":{"x":-0.993828,"y":-0.11093196},"laid_at":11166,"growth":1800},{"mother":866,"nest":0,"puddle":163,"side":{"x":0.6345033,"y":-0.7729202},"laid_at":11170,"growth":1515},{"mother":843,"nest":0,"puddle":75,"side":{"x":-0.93852526,"y":0.34521052},"laid_at":11174,"growth":1800},{"mother":944,"nest":0,"puddle":17,"side":{"x":0.4150888,"y":-0.90978086},"laid_at":11564,"growth":500},{"mother":949,"nest":0,"puddle":188,"side":{"x":0.85964006,"y":0.5109002},"laid_at":11566,"growth":500},{"mother":951,"nest":0,"puddle":185,"side":{"x":0.74936545,"y":-0.66215664},"laid_at":11566,"growth":500},{"mother":954,"nest":0,"puddle":115,"side":{"x":-0.9254327,"y":0.378912},"laid_at":11570,"growth":500},{"mother":941,"nest":0,"puddle":147,"side":{"x":0.6023111,"y":0.7982614},"laid_at":11594,"growth":400},{"mother":955,"nest":0,"puddle":156,"side":{"x":-0.97391385,"y":-0.22691788},"laid_at":11601,"growth":400},{"mother":945,"nest":0,"puddle":183,"side":{"x":0.96552765,"y":-0.26030025},"laid_at":11605,"growth":400},{"mother":946,"nest":0,"puddle":217,"side":{"x":0.7367746,"y":-0.6761384},"laid_at":11606,"growth":400},{"mother":928,"nest":0,"puddle":194,"side":{"x":-0.5552026,"y":-0.83171505},"laid_at":11608,"growth":400},{"mother":936,"nest":0,"puddle":14,"side":{"x":-0.2766718,"y":-0.9609645},"laid_at":11611,"growth":300},{"mother":943,"nest":0,"puddle":175,"side":{"x":0.5152879,"y":0.8570171},"laid_at":11612,"growth":300},{"mother":927,"nest":0,"puddle":74,"side":{"x":-0.46811858,"y":-0.88366556},"laid_at":11618,"growth":300},{"mother":944,"nest":1,"puddle":129,"side":{"x":-0.58628494,"y":-0.8101049},"laid_at":11629,"growth":300},{"mother":931,"nest":0,"puddle":52,"side":{"x":-0.9998678,"y":0.016261129},"laid_at":11631,"growth":300},{"mother":932,"nest":0,"puddle":103,"side":{"x":0.9999977,"y":-0.0021422273},"laid_at":11633,"growth":300},{"mother":952,"nest":0,"puddle":13,"side":{"x":0.92343414,"y":-0.383757},"laid_at":11635,"growth":300},{"mother":935,"nest":0,"puddle":54,"side":{"x":0.4798438,"y":-0.877354},"laid_at":11637,"growth":300},{"mother":934,"nest":0,"puddle":156,"side":{"x":0.99425775,"y":-0.107012555},"laid_at":11638,"growth":300},{"mother":916,"nest":0,"puddle":93,"side":{"x":0.44642478,"y":0.89482117},"laid_at":11639,"growth":300},{"mother":928,"nest":1,"puddle":126,"side":{"x":0.8405631,"y":0.54171354},"laid_at":11645,"growth":200},{"mother":923,"nest":0,"puddle":217,"side":{"x":-0.41714588,"y":0.9088395},"laid_at":11649,"growth":200},{"mother":941,"nest":1,"puddle":81,"side":{"x":0.75349164,"y":-0.6574575},"laid_at":11649,"growth":200},{"mother":922,"nest":0,"puddle":209,"side":{"x":0.13612665,"y":-0.9906914},"laid_at":11658,"growth":200},{"mother":950,"nest":0,"puddle":118,"side":{"x":0.85140187,"y":-0.524514},"laid_at":11661,"growth":200},{"mother":909,"nest":0,"puddle":63,"side":{"x":0.8471467,"y":0.53135896},"laid_at":11662,"growth":200},{"mother":945,"nest":1,"puddle":128,"side":{"x":-0.8798652,"y":-0.47522327},"laid_at":11665,"growth":200},{"mother":905,"nest":0,"puddle":95,"side":{"x":0.40883365,"y":0.9126089},"laid_at":11672,"growth":100},{"mother":930,"nest":0,"puddle":31,"side":{"x":-0.94196576,"y":0.33570907},"laid_at":11676,"growth":100},{"mother":939,"nest":0,"puddle":164,"side":{"x":0.96260613,"y":0.2709048},"laid_at":11679,"growth":100},{"mother":901,"nest":0,"puddle":63,"side":{"x":-0.6479998,"y":-0.7616405},"laid_at":11686,"growth":100},{"mother":902,"nest":0,"puddle":83,"side":{"x":0.9889355,"y":-0.1483461},"laid_at":11689,"growth":100},{"mother":940,"nest":0,"puddle":50,"side":{"x":-0.29175994,"y":-0.95649153},"laid_at":11689,"growth":100},{"mother":944,"nest":2,"puddle":136,"side":{"x":-0.98892564,"y":0.14841156},"laid_at":11689,"growth":100},{"mother":953,"nest":0,"puddle":45,"side":{"x":-0.7606869,"y":-0.64911884},"laid_at":11691,"growth":100},{"mother":934,"nest":1,"puddle":197,"side":{"x":-0.99417365,"y":0.10779052},"laid_at":11695,"growth":100},{"mother":943,"nest":1,"puddle":201,"side":{"x":0.98293173,"y":-0.18397054},"laid_at":11695,"growth":100},{"mother":947,"nest":0,"puddle":36,"side":{"x":0.50965434,"y":0.8603792},"laid_at":11698,"growth":100},{"mother":899,"nest":0,"puddle":184,"side":{"x":-0.5937516,"y":-0.8046484},"laid_at":11700,"growth":100},{"mother":922,"nest":1,"puddle":205,"side":{"x":-0.6927169,"y":0.72120965},"laid_at":11700,"growth":100},{"mother":900,"nest":0,"puddle":70,"side":{"x":-0.9862332,"y":-0.16536032},"laid_at":11703,"growth":0},{"mother":923,"nest":1,"puddle":61,"side":{"x":0.29585487,"y":0.95523286},"laid_at":11709,"growth":0},{"mother":946,"nest":1,"puddle":74,"side":{"x":0.30898172,"y":-0.951068},"laid_at":11709,"growth":0},{"mother":938,"nest":0,"puddle":139,"side":{"x":0.5119438,"y":-0.859019},"laid_at":11713,"growth":0},{"mother":941,"nest":2,"puddle":20,"side":{"x":0.30595088,"y":0.95204735},"laid_at":11714,"growth":0},{"mother":925,"nest":0,"puddle":213,"side":{"x":-0.9986559,"y":0.051830918},"laid_at":11718,"growth":0},{"mother":912,"nest":0,"puddle":81,"side":{"x":0.00064878084,"y":-0.9999998},"laid_at":11720,"growth":0},{"mother":937,"nest":0,"puddle":159,"side":{"x":0.46640944,"y":-0.8845689},"laid_at":11723,"growth":0},{"mother":907,"nest":0,"puddle":140,"side":{"x":-0.93384373,"y":0.35768133},"laid_at":11725,"growth":0},{"mother":921,"nest":0,"puddle":30,"side":{"x":0.75389016,"y":0.65700036},"laid_at":11728,"growth":0},{"mother":915,"nest":0,"puddle":166,"side":{"x":-0.45045722,"y":0.892798},"laid_at":11730,"growth":0}],"passings":[{"brood":{"mother":789,"nest":0,"puddle":72,"side":{"x":-0.7821171,"y":-0.62313145},"laid_at":10301,"growth":3887},"family":"wary","fate":"grown","count":3,"at":11651},{"brood":{"mother":885,"nest":2,"puddle":76,"side":{"x":-0.83312225,"y":-0.5530889},"laid_at":11112,"growth":1700},"family":"hedger","fate":"eaten","count":1,"at":11652},{"brood":{"mother":843,"nest":0,"puddle":75,"side":{"x":-0.93852526,"y":0.34521052},"laid_at":11174,"growth":1500},"family":"wary","fate":"eaten","count":1,"at":11654},{"brood":{"mother":803,"nest":0,"puddle":109,"side":{"x":0.6709456,"y":0.7415065},"laid_at":10216,"growth":3049},"family":"loner","fate":"eaten","count":1,"at":11656},{"brood":{"mother":882,"nest":1,"puddle":22,"side":{"x":0.4729233,"y":0.88110363},"laid_at":11088,"growth":1786},"family":"hedger","fate":"eaten","count":1,"at":11658},{"brood":{"mother":863,"nest":0,"puddle":97,"side":{"x":0.47012419,"y":-0.8826002},"laid_at":11120,"growth":1447},"family":"loner","fate":"eaten","count":2,"at":11660},{"brood":{"mother":898,"nest":0,"puddle":97,"side":{"x":-0.6836255,"y":-0.729833},"laid_at":11062,"growth":1558},"family":"hasty","fate":"eaten","count":2,"at":11662},{"brood":{"mother":885,"nest":1,"puddle":22,"side":{"x":0.6406401,"y":0.7678413},"laid_at":11002,"growth":2026},"family":"hedger","fate":"eaten","count":1,"at":11662},{"brood":{"mother":851,"nest":0,"puddle":109,"side":{"x":0.016975658,"y":0.999856},"laid_at":11123,"growth":1477},"family":"wary","fate":"eaten","count":1,"at":11663},{"brood":{"mother":851,"nest":0,"puddle":109,"side":{"x":0.016975658,"y":0.999856},"laid_at":11123,"growth":1477},"family":"wary","fate":"starved","count":1,"at":11663},{"brood":{"mother":794,"nest":0,"puddle":7,"side":{"x":0.8757387,"y":-0.48278543},"laid_at":10345,"growth":4256},"family":"wary","fate":"grown","count":1,"at":11665},{"brood":{"mother":864,"nest":1,"puddle":96,"side":{"x":-0.95136935,"y":0.30805254},"laid_at":11096,"growth":1800},"family":"loner","fate":"eaten","count":1,"at":11666},{"brood":{"mother":888,"nest":0,"puddle":189,"side":{"x":-0.99306273,"y":0.117586665},"laid_at":11127,"growth":1411},"family":"hedger","fate":"starved","count":1,"at":11667},{"brood":{"mother":860,"nest":0,"puddle":57,"side":{"x":0.5771579,"y":-0.8166325},"laid_at":11133,"growth":1700},"family":"loner","fate":"eaten","count":1,"at":11673},{"brood":{"mother":850,"nest":0,"puddle":22,"side":{"x":-0.99221313,"y":-0.12455143},"laid_at":11073,"growth":1853},"family":"wary","fate":"eaten","count":2,"at":11673},{"brood":{"mother":896,"nest":1,"puddle":170,"side":{"x":-0.46762663,"y":-0.8839261},"laid_at":11105,"growth":1498},"family":"hasty","fate":"starved","count":1,"at":11675},{"brood":{"mother":842,"nest":1,"puddle":173,"side":{"x":-0.9519888,"y":0.30613264},"laid_at":11166,"growth":1369},"family":"wary","fate":"starved","count":1,"at":11676},{"brood":{"mother":795,"nest":0,"puddle":24,"side":{"x":-0.95421743,"y":-0.299114},"laid_at":10476,"growth":3777},"family":"wary","fate":"grown","count":4,"at":11676},{"brood":{"mother":869,"nest":0,"puddle":4,"side":{"x":0.9045316,"y":0.42640665},"laid_at":11107,"growth":1800},"family":"prudent","fate":"eaten","count":2,"at":11677},{"brood":{"mother":874,"nest":0,"puddle":24,"side":{"x":0.9657859,"y":0.2593406},"laid_at":11018,"growth":1981},"family":"prudent","fate":"eaten","count":2,"at":11678},{"brood":{"mother":866,"nest":0,"puddle":163,"side":{"x":0.6345033,"y":-0.7729202},"laid_at":11170,"growth":1392},"family":"loner","fate":"starved","count":1,"at":11680},{"brood":{"mother":855,"nest":0,"puddle":141,"side":{"x":-0.48200753,"y":0.876167},"laid_at":11140,"growth":1510},"family":"wary","fate":"starved","count":1,"at":11680},{"brood":{"mother":789,"nest":0,"puddle":72,"side":{"x":-0.7821171,"y":-0.62313145},"laid_at":10301,"growth":3987},"family":"wary","fate":"grown","count":1,"at":11681},{"brood":{"mother":885,"nest":2,"puddle":76,"side":{"x":-0.83312225,"y":-0.5530889},"laid_at":11112,"growth":1800},"family":"hedger","fate":"eaten","count":2,"at":11682},{"brood":{"mother":843,"nest":0,"puddle":75,"side":{"x":-0.93852526,"y":0.34521052},"laid_at":11174,"growth":1600},"family":"wary","fate":"eaten","count":1,"at":11684},{"brood":{"mother":863,"nest":0,"puddle":97,"side":{"x":0.47012419,"y":-0.8826002},"laid_at":11120,"growth":1522},"family":"loner","fate":"eaten","count":2,"at":11690},{"brood":{"mother":863,"nest":0,"puddle":97,"side":{"x":0.47012419,"y":-0.8826002},"laid_at":11120,"growth":1522},"family":"loner","fate":"starved","count":1,"at":11690},{"brood":{"mother":898,"nest":0,"puddle":97,"side":{"x":-0.6836255,"y":-0.729833},"laid_at":11062,"growth":1635},"family":"hasty","fate":"eaten","count":2,"at":11692},{"brood":{"mother":898,"nest":0,"puddle":97,"side":{"x":-0.6836255,"y":-0.729833},"laid_at":11062,"growth":1635},"family":"hasty","fate":"starved","count":1,"at":11692},{"brood":{"mother":851,"nest":0,"puddle":109,"side":{"x":0.016975658,"y":0.999856},"laid_at":11123,"growth":1550},"family":"wary","fate":"starved","count":1,"at":11693},{"brood":{"mother":864,"nest":1,"puddle":96,"side":{"x":-0.95136935,"y":0.30805254},"laid_at":11096,"growth":1900},"family":"loner","fate":"eaten","count":1,"at":11696},{"brood":{"mother":888,"nest":0,"puddle":189,"side":{"x":-0.99306273,"y":0.117586665},"laid_at":11127,"growth":1467},"family":"hedger","fate":"starved","count":1,"at":11697},{"brood":{"mother":864,"nest":0,"puddle":91,"side":{"x":-0.65955883,"y":0.75165296},"laid_at":11011,"growth":2126},"family":"loner","fate":"eaten","count":1,"at":11701},{"brood":{"mother":850,"nest":0,"puddle":22,"side":{"x":-0.99221313,"y":-0.12455143},"laid_at":11073,"growth":1953},"family":"wary","fate":"eaten","count":2,"at":11703},{"brood":{"mother":885,"nest":0,"puddle":40,"side":{"x":0.999952,"y":-0.009802668},"laid_at":10894,"growth":2600},"family":"hedger","fate":"eaten","count":1,"at":11704},{"brood":{"mother":896,"nest":1,"puddle":170,"side":{"x":-0.46762663,"y":-0.8839261},"laid_at":11105,"growth":1561},"family":"hasty","fate":"starved","count":1,"at":11705},{"brood":{"mother":842,"nest":1,"puddle":173,"side":{"x":-0.9519888,"y":0.30613264},"laid_at":11166,"growth":1427},"family":"wary","fate":"starved","count":1,"at":11706},{"brood":{"mother":795,"nest":0,"puddle":24,"side":{"x":-0.95421743,"y":-0.299114},"laid_at":10476,"growth":3877},"family":"wary","fate":"grown","count":3,"at":11706},{"brood":{"mother":869,"nest":0,"puddle":4,"side":{"x":0.9045316,"y":0.42640665},"laid_at":11107,"growth":1900},"family":"prudent","fate":"eaten","count":3,"at":11707},{"brood":{"mother":887,"nest":1,"puddle":136,"side":{"x":-0.99931735,"y":0.036944345},"laid_at":11138,"growth":1776},"family":"hedger","fate":"starved","count":1,"at":11708},{"brood":{"mother":857,"nest":1,"puddle":40,"side":{"x":-0.96412134,"y":0.26546192},"laid_at":11108,"growth":1900},"family":"loner","fate":"eaten","count":1,"at":11708},{"brood":{"mother":874,"nest":0,"puddle":24,"side":{"x":0.9657859,"y":0.2593406},"laid_at":11018,"growth":2081},"family":"prudent","fate":"eaten","count":2,"at":11708},{"brood":{"mother":866,"nest":0,"puddle":163,"side":{"x":0.6345033,"y":-0.7729202},"laid_at":11170,"growth":1453},"family":"loner","fate":"starved","count":2,"at":11710},{"brood":{"mother":855,"nest":0,"puddle":141,"side":{"x":-0.48200753,"y":0.876167},"laid_at":11140,"growth":1583},"family":"wary","fate":"starved","count":1,"at":11710},{"brood":{"mother":885,"nest":2,"puddle":76,"side":{"x":-0.83312225,"y":-0.5530889},"laid_at":11112,"growth":1900},"family":"hedger","fate":"eaten","count":2,"at":11712},{"brood":{"mother":882,"nest":1,"puddle":22,"side":{"x":0.4729233,"y":0.88110363},"laid_at":11088,"growth":1986},"family":"hedger","fate":"eaten","count":1,"at":11718},{"brood":{"mother":863,"nest":0,"puddle":97,"side":{"x":0.47012419,"y":-0.8826002},"laid_at":11120,"growth":1601},"family":"loner","fate":"eaten","count":3,"at":11720},{"brood":{"mother":821,"nest":0,"puddle":84,"side":{"x":0.3171067,"y":-0.94838995},"laid_at":10371,"growth":3459},"family":"prudent","fate":"grown","count":10,"at":11721},{"brood":{"mother":837,"nest":0,"puddle":109,"side":{"x":-0.4475053,"y":0.89428127},"laid_at":10251,"growth":3112},"family":"hasty","fate":"eaten","count":1,"at":11721},{"brood":{"mother":898,"nest":0,"puddle":97,"side":{"x":-0.6836255,"y":-0.729833},"laid_at":11062,"growth":1718},"family":"hasty","fate":"eaten","count":2,"at":11722},{"brood":{"mother":898,"nest":0,"puddle":97,"side":{"x":-0.6836255,"y":-0.729833},"laid_at":11062,"growth":1718},"family":"hasty","fate":"starved","count":1,"at":11722},{"brood":{"mother":885,"nest":1,"puddle":22,"side":{"x":0.6406401,"y":0.7678413},"laid_at":11002,"growth":2226},"family":"hedger","fate":"eaten","count":1,"at":11722},{"brood":{"mother":851,"nest":0,"puddle":109,"side":{"x":0.016975658,"y":0.999856},"laid_at":11123,"growth":1625},"family":"wary","fate":"starved","count":1,"at":11723},{"brood":{"mother":864,"nest":1,"puddle":96,"side":{"x":-0.95136935,"y":0.30805254},"laid_at":11096,"growth":2000},"family":"loner","fate":"eaten","count":1,"at":11726},{"brood":{"mother":888,"nest":0,"puddle":189,"side":{"x":-0.99306273,"y":0.117586665},"laid_at":11127,"growth":1524},"family":"hedger","fate":"starved","count":1,"at":11727}]},"frogs":[{"id":899,"wakes":11606,"errand":{"whipping":[184,31]},"from":{"x":973.8412,"y":325.7734},"to":{"x":973.8412,"y":325.7734},"facing":{"x":0.5937516,"y":0.8046484},"began":11700,"ends":11732},{"id":900,"wakes":11604,"errand":{"whipping":[70,47]},"from":{"x":1625.0896,"y":401.3691},"to":{"x":1625.0896,"y":401.3691},"facing":{"x":0.9862332,"y":0.16536032},"began":11703,"ends":11735},{"id":901,"wakes":11597,"errand":"leaving","from":{"x":1686.8855,"y":465.23007},"to":{"x":1665.1854,"y":393.43796},"facing":{"x":-0.28933427,"y":-0.95722806},"began":11718,"ends":11733},{"id":902,"wakes":11600,"errand":"leaving","from":{"x":84.87957,"y":611.47455},"to":{"x":154.67276,"y":638.932},"facing":{"x":0.9305758,"y":0.36609942},"began":11721,"ends":11736},{"id":903,"wakes":11699,"errand":{"seeking":206},"from":{"x":1596.5839,"y":1107.2518},"to":{"x":1497.9672,"y":1121.7428},"facing":{"x":-0.9893757,"y":0.14538117},"began":11722,"ends":11742},{"id":904,"wakes":11677,"errand":{"seeking":44},"from":{"x":1352.3638,"y":729.91595},"to":{"x":1424.029,"y":728.7268},"facing":{"x":0.9998624,"y":-0.016590798},"began":11723,"ends":11738},{"id":905,"wakes":11565,"errand":"gone","from":{"x":528.87415,"y":800.5767},"to":{"x":551.98975,"y":871.92566},"facing":{"x":0.30820796,"y":0.951319},"began":11704,"ends":11719},{"id":906,"wakes":11654,"errand":{"tasting":186},"from":{"x":934.1016,"y":237.02124},"to":{"x":934.1016,"y":237.02124},"facing":{"x":0.2694606,"y":0.96301144},"began":11715,"ends":11733},{"id":907,"wakes":11641,"errand":{"whipping":[140,42]},"from":{"x":1703.8861,"y":923.3567},"to":{"x":1703.8861,"y":923.3567},"facing":{"x":0.93384373,"y":-0.35768133},"began":11725,"ends":11757},{"id":908,"wakes":11641,"errand":{"tasting":147},"from":{"x":98.04785,"y":298.28262},"to":{"x":98.04785,"y":298.28262},"facing":{"x":0.3958879,"y":0.9182988},"began":11717,"ends":11735},{"id":909,"wakes":11573,"errand":"gone","from":{"x":1737.092,"y":508.635},"to":{"x":1797.1119,"y":553.6085},"facing":{"x":0.80026495,"y":0.59964657},"began":11694,"ends":11709},{"id":910,"wakes":11702,"errand":{"tasting":204},"from":{"x":1421.6617,"y":280.35648},"to":{"x":1421.6617,"y":280.35648},"facing":{"x":-0.99702585,"y":0.07706826},"began":11730,"ends":11748},{"id":911,"wakes":11706,"errand":{"seeking":219},"from":{"x":1465.4065,"y":317.32117},"to":{"x":1504.1665,"y":322.15405},"facing":{"x":0.99231595,"y":0.12372932},"began":11729,"ends":11739},{"id":912,"wakes":11626,"errand":{"whipping":[81,63]},"from":{"x":75.85331,"y":346.08395},"to":{"x":75.85331,"y":346.08395},"facing":{"x":-0.00064878084,"y":0.9999998},"began":11720,"ends":11752},{"id":913,"wakes":11683,"errand":{"seeking":37},"from":{"x":492.39706,"y":729.3679},"to":{"x":538.97406,"y":692.0184},"facing":{"x":0.7801497,"y":-0.6255929},"began":11729,"ends":11739},{"id":914,"wakes":11696,"errand":{"tasting":125},"from":{"x":1042.6548,"y":841.49084},"to":{"x":1042.6548,"y":841.49084},"facing":{"x":0.9833819,"y":0.18154839},"began":11724,"ends":11742},{"id":915,"wakes":11621,"errand":{"whipping":[166,24]},"from":{"x":1568.5874,"y":517.4662},"to":{"x":1568.5874,"y":517.4662},"facing":{"x":0.45045722,"y":-0.892798},"began":11730,"ends":11762},{"id":916,"wakes":11565,"errand":"gone","from":{"x":1114.6359,"y":930.6995},"to":{"x":1081.6008,"y":998.03217},"facing":{"x":-0.44046724,"y":0.89776874},"began":11671,"ends":11686},{"id":917,"wakes":11725,"errand":{"tasting":41},"from":{"x":778.24023,"y":318.07773},"to":{"x":778.24023,"y":318.07773},"facing":{"x":0.47649875,"y":0.8791751},"began":11730,"ends":11748},{"id":918,"wakes":11660,"errand":{"tasting":162},"from":{"x":959.90466,"y":601.14545},"to":{"x":959.90466,"y":601.14545},"facing":{"x":-0.6008243,"y":0.7993812},"began":11726,"ends":11744},{"id":919,"wakes":11684,"errand":{"seeking":164},"from":{"x":1525.9418,"y":750.4534},"to":{"x":1523.2798,"y":794.84906},"facing":{"x":-0.059853077,"y":0.9982073},"began":11730,"ends":11740},{"id":920,"wakes":11679,"errand":{"seeking":15},"from":{"x":1365.8104,"y":1117.919},"to":{"x":1390.6406,"y":1055.2631},"facing":{"x":0.36841932,"y":-0.9296597},"began":11725,"ends":11740},{"id":921,"wakes":11614,"errand":{"whipping":[30,50]},"from":{"x":794.05023,"y":973.9127},"to":{"x":794.05023,"y":973.9127},"facing":{"x":-0.75389016,"y":-0.65700036},"began":11728,"ends":11760},{"id":922,"wakes":11584,"errand":{"whipping":[205,19]},"from":{"x":1721.2295,"y":239.77812},"to":{"x":1721.2295,"y":239.77812},"facing":{"x":0.6927169,"y":-0.72120965},"began":11700,"ends":11732},{"id":923,"wakes":11535,"errand":{"whipping":[61,34]},"from":{"x":1187.9794,"y":381.57925},"to":{"x":1187.9794,"y":381.57925},"facing":{"x":-0.29585487,"y":-0.95523286},"began":11709,"ends":11741},{"id":924,"wakes":11701,"errand":{"seeking":162},"from":{"x":894.1105,"y":669.37286},"to":{"x":931.24475,"y":633.56},"facing":{"x":0.7197976,"y":-0.6941839},"began":11724,"ends":11734},{"id":925,"wakes":11624,"errand":{"whipping":[213,28]},"from":{"x":328.90863,"y":47.234924},"to":{"x":328.90863,"y":47.234924},"facing":{"x":0.9986559,"y":-0.051830918},"began":11718,"ends":11750},{"id":926,"wakes":11597,"errand":{"going_back":[72,41]},"from":{"x":441.1039,"y":1116.5739},"to":{"x":461.5774,"y":1066.8965},"facing":{"x":0.3810377,"y":-0.92455953},"began":11729,"ends":11739},{"id":927,"wakes":11534,"errand":"gone","from":{"x":1241.7242,"y":452.86456},"to":{"x":1204.5901,"y":387.70282},"facing":{"x":-0.4951222,"y":-0.86882347},"began":11650,"ends":11665},{"id":928,"wakes":11529,"errand":"gone","from":{"x":877.45245,"y":292.14273},"to":{"x":950.87,"y":276.8176},"facing":{"x":0.9789009,"y":-0.2043352},"began":11677,"ends":11692},{"id":929,"wakes":11726,"errand":{"seeking":122},"from":{"x":1805.5483,"y":27.43445},"to":{"x":1764.8491,"y":29.617317},"facing":{"x":-0.99856484,"y":0.053557154},"began":11726,"ends":11736},{"id":930,"wakes":11597,"errand":"gone","from":{"x":602.80286,"y":798.8215},"to":{"x":531.8037,"y":822.99005},"facing":{"x":-0.94665533,"y":0.32224774},"began":11708,"ends":11723},{"id":931,"wakes":11532,"errand":"gone","from":{"x":167.95578,"y":533.92914},"to":{"x":93.60145,"y":543.7492},"facing":{"x":-0.9913911,"y":0.13093425},"began":11663,"ends":11678},{"id":932,"wakes":11549,"errand":"gone","from":{"x":148.08757,"y":588.8506},"to":{"x":222.8862,"y":594.34283},"facing":{"x":0.9973151,"y":0.07322998},"began":11665,"ends":11680},{"id":933,"wakes":11637,"errand":{"going_back":[67,53]},"from":{"x":1062.5166,"y":181.47},"to":{"x":1044.7064,"y":82.95981},"facing":{"x":-0.17791101,"y":-0.98404664},"began":11726,"ends":11746},{"id":934,"wakes":11529,"errand":"leaving","from":{"x":417.3136,"y":168.99345},"to":{"x":347.25757,"y":195.7732},"facing":{"x":-0.9340803,"y":0.35706314},"began":11727,"ends":11742},{"id":935,"wakes":11558,"errand":"gone","from":{"x":114.43979,"y":982.07214},"to":{"x":170.26807,"y":931.9902},"facing":{"x":0.7443771,"y":-0.6677596},"began":11669,"ends":11684},{"id":936,"wakes":11527,"errand":"gone","from":{"x":1238.9724,"y":115.189865},"to":{"x":1247.128,"y":40.634613},"facing":{"x":0.108741865,"y":-0.99407005},"began":11643,"ends":11658},{"id":937,"wakes":11619,"errand":{"whipping":[159,36]},"from":{"x":1178.4935,"y":123.710724},"to":{"x":1178.4935,"y":123.710724},"facing":{"x":-0.46640944,"y":0.8845689},"began":11723,"ends":11755},{"id":938,"wakes":11629,"errand":{"whipping":[139,44]},"from":{"x":766.326,"y":183.70883},"to":{"x":766.326,"y":183.70883},"facing":{"x":-0.5119438,"y":0.859019},"began":11713,"ends":11745},{"id":939,"wakes":11656,"errand":{"tasting":32},"from":{"x":1553.2977,"y":789.064},"to":{"x":1553.2977,"y":789.064},"facing":{"x":0.30163664,"y":-0.9534231},"began":11716,"ends":11734},{"id":940,"wakes":11638,"errand":{"seeking":39},"from":{"x":364.2849,"y":694.0088},"to":{"x":428.35373,"y":698.88464},"facing":{"x":0.9971167,"y":0.07588396},"began":11721,"ends":11736},{"id":941,"wakes":11571,"errand":{"whipping":[20,17]},"from":{"x":76.58116,"y":286.97205},"to":{"x":76.58116,"y":286.97205},"facing":{"x":-0.30595088,"y":-0.95204735},"began":11714,"ends":11746},{"id":942,"wakes":11711,"errand":{"tasting":214},"from":{"x":1024.7548,"y":904.2623},"to":{"x":1024.7548,"y":904.2623},"facing":{"x":0.61787176,"y":0.7862789},"began":11716,"ends":11734},{"id":943,"wakes":11589,"errand":"leaving","from":{"x":131.92331,"y":940.69116},"to":{"x":206.37582,"y":949.7368},"facing":{"x":0.9927002,"y":0.120608725},"began":11727,"ends":11742},{"id":944,"wakes":11541,"errand":{"seeking":102},"from":{"x":622.2005,"y":115.145424},"to":{"x":665.4965,"y":181.73393},"facing":{"x":0.5451078,"y":0.83836603},"began":11721,"ends":11736},{"id":945,"wakes":11577,"errand":{"tasting":156},"from":{"x":272.22134,"y":164.18257},"to":{"x":272.22134,"y":164.18257},"facing":{"x":0.48129135,"y":0.8765607},"began":11722,"ends":11740},{"id":946,"wakes":11583,"errand":{"whipping":[74,10]},"from":{"x":1266.3701,"y":450.89465},"to":{"x":1266.3701,"y":450.89465},"facing":{"x":-0.30898172,"y":0.951068},"began":11709,"ends":11741},{"id":947,"wakes":11675,"errand":{"seeking":169},"from":{"x":631.12445,"y":596.02454},"to":{"x":673.06506,"y":579.49695},"facing":{"x":0.9303666,"y":-0.36663067},"began":11730,"ends":11740},{"id":948,"wakes":11707,"errand":{"tasting":80},"from":{"x":1573.8522,"y":643.1429},"to":{"x":1573.8522,"y":643.1429},"facing":{"x":0.23765153,"y":-0.9713505},"began":11717,"ends":11735},{"id":949,"wakes":11538,"errand":"gone","from":{"x":182.28633,"y":965.67584},"to":{"x":225.25392,"y":1027.1477},"facing":{"x":0.572901,"y":0.81962454},"began":11598,"ends":11613},{"id":950,"wakes":11638,"errand":"gone","from":{"x":178.48091,"y":1078.6597},"to":{"x":188.94482,"y":1004.3932},"facing":{"x":0.1395188,"y":-0.9902194},"began":11693,"ends":11708},{"id":951,"wakes":11543,"errand":"gone","from":{"x":436.70386,"y":1106.7363},"to":{"x":474.15656,"y":1041.7571},"facing":{"x":0.499369,"y":-0.86638945},"began":11598,"ends":11613},{"id":952,"wakes":11607,"errand":"gone","from":{"x":1041.7777,"y":141.89917},"to":{"x":1069.2195,"y":72.09982},"facing":{"x":0.3658903,"y":-0.930658},"began":11667,"ends":11682},{"id":953,"wakes":11668,"errand":"leaving","from":{"x":1355.5016,"y":189.2788},"to":{"x":1287.0433,"y":158.64432},"facing":{"x":-0.9127764,"y":-0.40845954},"began":11723,"ends":11738},{"id":954,"wakes":11547,"errand":"gone","from":{"x":823.367,"y":992.4006},"to":{"x":748.6013,"y":998.3241},"facing":{"x":-0.9968762,"y":0.078980334},"began":11602,"ends":11617},{"id":955,"wakes":11578,"errand":"gone","from":{"x":261.21335,"y":178.51099},"to":{"x":191.14539,"y":205.25946},"facing":{"x":-0.9342395,"y":0.35664633},"began":11633,"ends":11648}],"dragonflies":[],"history":[[12,12,12,12,12],[8,8,8,8,8],[9,11,12,12,8],[11,13,12,12,10],[12,11,13,12,10],[10,11,14,11,11],[12,12,13,11,9],[12,12,14,10,11],[11,13,14,10,9],[12,12,14,10,9],[12,12,15,11,8],[13,11,16,10,8],[14,11,16,9,7],[14,13,13,11,7],[14,11,14,9,8],[14,11,14,10,8],[14,12,14,10,7]],"adults":[863,693,874,584,408],"grown_by_last_dusk":[4486,4139,5006,3553,2808],"rng":[2969172479703138427,12130759295790316046,16145106088629863662,16527117097449339185]},"fraction":0,"is_paused":true}