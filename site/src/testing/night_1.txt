4131989670 {"stet_version":2,"forests":{"own":{"now":110,"weather":{"began":60,"ends":160,"next":1340},"puddles":[{"at":{"x":530.67664,"y":908.91003},"radius":42,"depth":6628,"water":6628,"is_shaded":false,"larvae":[]},{"at":{"x":1195.1659,"y":1081.4192},"radius":41.755104,"depth":7528,"water":7528,"is_shaded":false,"larvae":[]},{"at":{"x":950.7535,"y":714.69446},"radius":41.511322,"depth":7351,"water":7351,"is_shaded":false,"larvae":[]},{"at":{"x":1487.9373,"y":448.78836},"radius":41.268658,"depth":5556,"water":5556,"is_shaded":true,"larvae":[]},{"at":{"x":700.935,"y":696.9167},"radius":41.027107,"depth":8206,"water":8206,"is_shaded":false,"larvae":[2220]},{"at":{"x":461.08466,"y":308.94907},"radius":40.786674,"depth":5478,"water":5478,"is_shaded":false,"larvae":[]},{"at":{"x":1362.1588,"y":530.8719},"radius":40.547356,"depth":6338,"water":6338,"is_shaded":false,"larvae":[]},{"at":{"x":1604.2092,"y":1062.9164},"radius":40.309155,"depth":6808,"water":6808,"is_shaded":false,"larvae":[]},{"at":{"x":1517.1129,"y":122.416016},"radius":40.072067,"depth":5947,"water":5947,"is_shaded":false,"larvae":[]},{"at":{"x":615.27594,"y":404.37857},"radius":39.836094,"depth":5773,"water":5773,"is_shaded":false,"larvae":[]},{"at":{"x":105.150635,"y":463.78998},"radius":39.601242,"depth":7638,"water":7638,"is_shaded":false,"larvae":[]},{"at":{"x":1129.7599,"y":759.90717},"radius":39.3675,"depth":7501,"water":7501,"is_shaded":false,"larvae":[]},{"at":{"x":324.71814,"y":319.15485},"radius":39.134876,"depth":4355,"water":4355,"is_shaded":false,"larvae":[]},{"at":{"x":1001.3672,"y":158.69281},"radius":38.903366,"depth":7253,"water":7253,"is_shaded":false,"larvae":[]},{"at":{"x":1251.0194,"y":157.03271},"radius":38.672974,"depth":5269,"water":5269,"is_shaded":false,"larvae":[]},{"at":{"x":1406.4823,"y":1015.28827},"radius":38.4437,"depth":5419,"water":5419,"is_shaded":false,"larvae":[]},{"at":{"x":1037.2583,"y":569.5474},"radius":38.215538,"depth":6270,"water":6270,"is_shaded":false,"larvae":[]},{"at":{"x":515.8211,"y":100.12007},"radius":37.988495,"depth":6191,"water":6191,"is_shaded":false,"larvae":[]},{"at":{"x":817.1168,"y":609.18445},"radius":37.76256,"depth":4320,"water":4320,"is_shaded":false,"larvae":[]},{"at":{"x":414.7026,"y":598.98303},"radius":37.53775,"depth":7373,"water":7373,"is_shaded":false,"larvae":[]},{"at":{"x":63.70867,"y":246.91588},"radius":37.31405,"depth":7603,"water":7603,"is_shaded":false,"larvae":[]},{"at":{"x":1035.2333,"y":1054.5837},"radius":37.091465,"depth":3816,"water":3816,"is_shaded":false,"larvae":[]},{"at":{"x":309.79895,"y":657.6495},"radius":36.87,"depth":6069,"water":6069,"is_shaded":false,"larvae":[]},{"at":{"x":1388.9277,"y":840.3656},"radius":36.64965,"depth":6710,"water":6710,"is_shaded":false,"larvae":[]},{"at":{"x":406.40707,"y":414.10803},"radius":36.430412,"depth":7057,"water":7057,"is_shaded":false,"larvae":[]},{"at":{"x":1194.2047,"y":967.80414},"radius":36.212296,"depth":6916,"water":6916,"is_shaded":false,"larvae":[]},{"at":{"x":1715.0345,"y":625.25354},"radius":35.99529,"depth":5181,"water":5181,"is_shaded":false,"larvae":[]},{"at":{"x":1568.9384,"y":220.8511},"radius":35.7794,"depth":7308,"water":7308,"is_shaded":false,"larvae":[]},{"at":{"x":478.03564,"y":501.5323},"radius":35.56463,"depth":5855,"water":5855,"is_shaded":false,"larvae":[]},{"at":{"x":1021.9586,"y":264.26175},"radius":35.35097,"depth":4153,"water":4153,"is_shaded":false,"larvae":[]},{"at":{"x":764.168,"y":947.871},"radius":35.138428,"depth":3936,"water":3936,"is_shaded":false,"larvae":[]},{"at":{"x":640.13104,"y":785.518},"radius":34.927006,"depth":4743,"water":4743,"is_shaded":false,"larvae":[]},{"at":{"x":1565.1171,"y":751.7051},"radius":34.716698,"depth":3822,"water":3822,"is_shaded":false,"larvae":[]},{"at":{"x":899.0159,"y":485.9174},"radius":34.5075,"depth":5237,"water":5237,"is_shaded":false,"larvae":[]},{"at":{"x":1273.53,"y":830.7715},"radius":34.299423,"depth":3442,"water":3442,"is_shaded":false,"larvae":[]},{"at":{"x":1753.4095,"y":403.62177},"radius":34.09246,"depth":4447,"water":4447,"is_shaded":false,"larvae":[]},{"at":{"x":611.4965,"y":562.8894},"radius":33.886612,"depth":4291,"water":4291,"is_shaded":false,"larvae":[]},{"at":{"x":568.8253,"y":668.081},"radius":33.681877,"depth":5146,"water":5146,"is_shaded":false,"larvae":[]},{"at":{"x":889.46387,"y":60.160942},"radius":33.478264,"depth":5116,"water":5116,"is_shaded":false,"larvae":[]},{"at":{"x":466.2453,"y":701.7683},"radius":33.275764,"depth":7414,"water":7414,"is_shaded":false,"larvae":[]},{"at":{"x":286.13776,"y":840.3498},"radius":33.07438,"depth":6916,"water":6916,"is_shaded":false,"larvae":[]},{"at":{"x":796.0083,"y":350.8611},"radius":32.87411,"depth":3544,"water":3544,"is_shaded":false,"larvae":[]},{"at":{"x":191.10814,"y":154.44705},"radius":32.674957,"depth":4108,"water":4108,"is_shaded":false,"larvae":[]},{"at":{"x":283.0599,"y":424.49966},"radius":32.47692,"depth":4337,"water":4337,"is_shaded":false,"larvae":[]},{"at":{"x":1461.0033,"y":728.1133},"radius":32.28,"depth":6642,"water":6642,"is_shaded":false,"larvae":[]},{"at":{"x":1383.4586,"y":213.13544},"radius":32.084194,"depth":4374,"water":4374,"is_shaded":false,"larvae":[]},{"at":{"x":259.74472,"y":1082.6514},"radius":31.889505,"depth":6495,"water":6495,"is_shaded":false,"larvae":[]},{"at":{"x":1147.7415,"y":228.42015},"radius":31.695929,"depth":3315,"water":3315,"is_shaded":false,"larvae":[]},{"at":{"x":304.7526,"y":112.446304},"radius":31.50347,"depth":3552,"water":3552,"is_shaded":false,"larvae":[]},{"at":{"x":319.7809,"y":976.4689},"radius":31.312128,"depth":5217,"water":5217,"is_shaded":false,"larvae":[]},{"at":{"x":374.72607,"y":728.2386},"radius":31.1219,"depth":4007,"water":4007,"is_shaded":false,"larvae":[]},{"at":{"x":1161.1537,"y":639.3594},"radius":30.932789,"depth":4743,"water":4743,"is_shaded":false,"larvae":[]},{"at":{"x":203.46988,"y":533.35156},"radius":30.744793,"depth":3993,"water":3993,"is_shaded":false,"larvae":[]},{"at":{"x":1648.0482,"y":151.14426},"radius":30.557915,"depth":5958,"water":5958,"is_shaded":false,"larvae":[]},{"at":{"x":97.56667,"y":1012.9232},"radius":30.37215,"depth":4187,"water":4187,"is_shaded":false,"larvae":[]},{"at":{"x":815.9961,"y":112.77073},"radius":30.1875,"depth":3484,"water":3484,"is_shaded":false,"larvae":[]},{"at":{"x":62.7452,"y":89.44989},"radius":30.003967,"depth":3235,"water":3235,"is_shaded":false,"larvae":[]},{"at":{"x":1526.8254,"y":942.4968},"radius":29.82155,"depth":6414,"water":6414,"is_shaded":false,"larvae":[]},{"at":{"x":1002.41516,"y":417.38266},"radius":29.64025,"depth":6873,"water":6873,"is_shaded":false,"larvae":[]},{"at":{"x":205.92403,"y":895.23883},"radius":29.460062,"depth":6149,"water":6149,"is_shaded":false,"larvae":[]},{"at":{"x":1116.7131,"y":516.4602},"radius":29.280993,"depth":4999,"water":4999,"is_shaded":false,"larvae":[]},{"at":{"x":1178.0018,"y":349.36456},"radius":29.103039,"depth":3793,"water":3793,"is_shaded":false,"larvae":[]},{"at":{"x":713.2676,"y":57.32776},"radius":28.926199,"depth":3037,"water":3037,"is_shaded":false,"larvae":[]},{"at":{"x":1708.6204,"y":490.7766},"radius":28.750477,"depth":6742,"water":6742,"is_shaded":false,"larvae":[]},{"at":{"x":68.28092,"y":753.9516},"radius":28.57587,"depth":3781,"water":3781,"is_shaded":false,"larvae":[]},{"at":{"x":606.7489,"y":1056.0021},"radius":28.402378,"depth":3202,"water":3202,"is_shaded":false,"larvae":[]},{"at":{"x":221.9055,"y":355.7909},"radius":28.23,"depth":4397,"water":4397,"is_shaded":false,"larvae":[]},{"at":{"x":1038.8717,"y":50.687363},"radius":28.058739,"depth":6696,"water":6696,"is_shaded":false,"larvae":[]},{"at":{"x":594.9433,"y":286.75342},"radius":27.888596,"depth":4053,"water":4053,"is_shaded":false,"larvae":[]},{"at":{"x":1651.3928,"y":818.5575},"radius":27.719566,"depth":4025,"water":4025,"is_shaded":false,"larvae":[]},{"at":{"x":1656.7976,"y":406.68555},"radius":27.551653,"depth":3648,"water":3648,"is_shaded":false,"larvae":[]},{"at":{"x":854.93774,"y":773.9273},"radius":27.384857,"depth":4665,"water":4665,"is_shaded":false,"larvae":[]},{"at":{"x":473.75876,"y":1037.3392},"radius":27.219173,"depth":6927,"water":6927,"is_shaded":false,"larvae":[]},{"at":{"x":1412.9299,"y":357.49075},"radius":27.054607,"depth":6894,"water":6894,"is_shaded":false,"larvae":[]},{"at":{"x":1256.6045,"y":480.95395},"radius":26.891155,"depth":5153,"water":5153,"is_shaded":false,"larvae":[]},{"at":{"x":938.5021,"y":984.0418},"radius":26.72882,"depth":6068,"water":6068,"is_shaded":false,"larvae":[]},{"at":{"x":409.40826,"y":833.05884},"radius":26.567602,"depth":5735,"water":5735,"is_shaded":false,"larvae":[]},{"at":{"x":430.48755,"y":910.1716},"radius":26.407497,"depth":4951,"water":4951,"is_shaded":false,"larvae":[]},{"at":{"x":1260.7028,"y":712.73193},"radius":26.248512,"depth":3119,"water":3119,"is_shaded":false,"larvae":[]},{"at":{"x":795.02856,"y":1078.4165},"radius":26.090641,"depth":5583,"water":5583,"is_shaded":false,"larvae":[]},{"at":{"x":1581.1011,"y":613.5145},"radius":25.933884,"depth":3455,"water":3455,"is_shaded":false,"larvae":[]},{"at":{"x":75.83352,"y":376.58832},"radius":25.778244,"depth":5461,"water":5461,"is_shaded":false,"larvae":[]},{"at":{"x":1460.1904,"y":543.8471},"radius":25.623718,"depth":4169,"water":4169,"is_shaded":false,"larvae":[]},{"at":{"x":54.96415,"y":615.96204},"radius":25.47031,"depth":5784,"water":5784,"is_shaded":false,"larvae":[]},{"at":{"x":768.80334,"y":845.0725},"radius":25.318016,"depth":6605,"water":6605,"is_shaded":false,"larvae":[]},{"at":{"x":1672.3075,"y":67.256485},"radius":25.16684,"depth":5693,"water":5693,"is_shaded":false,"larvae":[]},{"at":{"x":1291.1241,"y":999.5351},"radius":25.016777,"depth":5288,"water":5288,"is_shaded":false,"larvae":[]},{"at":{"x":1761.8373,"y":311.2516},"radius":24.867832,"depth":5779,"water":5779,"is_shaded":false,"larvae":[]},{"at":{"x":900.3818,"y":1071.2212},"radius":24.720001,"depth":3810,"water":3810,"is_shaded":false,"larvae":[]},{"at":{"x":1656.2045,"y":902.83704},"radius":24.573286,"depth":5024,"water":5024,"is_shaded":false,"larvae":[]},{"at":{"x":494.92062,"y":407.41656},"radius":24.427689,"depth":5900,"water":5900,"is_shaded":false,"larvae":[]},{"at":{"x":1339.2334,"y":755.8649},"radius":24.283203,"depth":6614,"water":6614,"is_shaded":false,"larvae":[]},{"at":{"x":520.0395,"y":199.36755},"radius":24.139835,"depth":2752,"water":2752,"is_shaded":false,"larvae":[]},{"at":{"x":1101.7697,"y":904.9103},"radius":23.997581,"depth":3979,"water":3979,"is_shaded":false,"larvae":[]},{"at":{"x":1283.9487,"y":591.5753},"radius":23.856445,"depth":3569,"water":3569,"is_shaded":false,"larvae":[]},{"at":{"x":517.2685,"y":774.6703},"radius":23.716425,"depth":2636,"water":2636,"is_shaded":false,"larvae":[]},{"at":{"x":1377.1453,"y":679.6186},"radius":23.577522,"depth":5887,"water":5887,"is_shaded":false,"larvae":[]},{"at":{"x":1299.4214,"y":378.01358},"radius":23.439732,"depth":6544,"water":6544,"is_shaded":false,"larvae":[]},{"at":{"x":1362.8688,"y":423.2021},"radius":23.303059,"depth":3007,"water":3007,"is_shaded":false,"larvae":[]},{"at":{"x":1723.9211,"y":840.28265},"radius":23.1675,"depth":6294,"water":6294,"is_shaded":false,"larvae":[]},{"at":{"x":383.29953,"y":1054.6283},"radius":23.033056,"depth":4216,"water":4216,"is_shaded":false,"larvae":[]},{"at":{"x":1788.1924,"y":188.20824},"radius":22.89973,"depth":3541,"water":3541,"is_shaded":false,"larvae":[]},{"at":{"x":680.4662,"y":204.757},"radius":22.767519,"depth":4585,"water":4585,"is_shaded":false,"larvae":[]},{"at":{"x":120.564896,"y":588.90955},"radius":22.636425,"depth":4867,"water":4867,"is_shaded":false,"larvae":[]},{"at":{"x":966.78436,"y":891.4273},"radius":22.506447,"depth":5157,"water":5157,"is_shaded":false,"larvae":[]},{"at":{"x":1327.6355,"y":923.51715},"radius":22.377583,"depth":3234,"water":3234,"is_shaded":false,"larvae":[]},{"at":{"x":1512.7512,"y":1018.14417},"radius":22.249834,"depth":4056,"water":4056,"is_shaded":false,"larvae":[]},{"at":{"x":55.7085,"y":1100.081},"radius":22.123201,"depth":2671,"water":2671,"is_shaded":false,"larvae":[]},{"at":{"x":115.40557,"y":662.9679},"radius":21.997684,"depth":2329,"water":2329,"is_shaded":false,"larvae":[]},{"at":{"x":1140.4525,"y":59.532383},"radius":21.873285,"depth":6329,"water":6329,"is_shaded":false,"larvae":[]},{"at":{"x":227.62,"y":717.22186},"radius":21.75,"depth":2736,"water":2736,"is_shaded":false,"larvae":[]},{"at":{"x":218.87032,"y":614.4413},"radius":21.62783,"depth":5406,"water":5406,"is_shaded":false,"larvae":[]},{"at":{"x":361.75204,"y":166.66129},"radius":21.506777,"depth":3295,"water":3295,"is_shaded":false,"larvae":[]},{"at":{"x":1409.7904,"y":1107.7933},"radius":21.386839,"depth":3490,"water":3490,"is_shaded":false,"larvae":[]},{"at":{"x":1084.2418,"y":412.4531},"radius":21.268017,"depth":3955,"water":3955,"is_shaded":false,"larvae":[]},{"at":{"x":847.4978,"y":982.5204},"radius":21.15031,"depth":2374,"water":2374,"is_shaded":false,"larvae":[]},{"at":{"x":1773.3665,"y":530.98553},"radius":21.03372,"depth":5855,"water":5855,"is_shaded":false,"larvae":[]},{"at":{"x":1304.4261,"y":261.63132},"radius":20.918243,"depth":5318,"water":5318,"is_shaded":false,"larvae":[]},{"at":{"x":156.62906,"y":1092.1217},"radius":20.803883,"depth":5418,"water":5418,"is_shaded":false,"larvae":[]},{"at":{"x":694.3256,"y":269.2879},"radius":20.69064,"depth":2344,"water":2344,"is_shaded":false,"larvae":[]},{"at":{"x":1673.9646,"y":230.16745},"radius":20.578512,"depth":3260,"water":3260,"is_shaded":false,"larvae":[]},{"at":{"x":1437.1041,"y":921.3648},"radius":20.467499,"depth":3340,"water":3340,"is_shaded":false,"larvae":[]},{"at":{"x":1739.8583,"y":30.957682},"radius":20.357603,"depth":3895,"water":3895,"is_shaded":false,"larvae":[]},{"at":{"x":1216.7648,"y":285.10153},"radius":20.248821,"depth":5491,"water":5491,"is_shaded":false,"larvae":[]},{"at":{"x":1709.4938,"y":980.9137},"radius":20.141157,"depth":5961,"water":5961,"is_shaded":false,"larvae":[]},{"at":{"x":1066.9877,"y":845.9831},"radius":20.034607,"depth":4208,"water":4208,"is_shaded":false,"larvae":[]},{"at":{"x":856.6448,"y":278.7329},"radius":19.929174,"depth":4183,"water":4183,"is_shaded":false,"larvae":[]},{"at":{"x":1561.6912,"y":48.06406},"radius":19.824856,"depth":4302,"water":4302,"is_shaded":false,"larvae":[]},{"at":{"x":232.50009,"y":64.220955},"radius":19.721653,"depth":3205,"water":3205,"is_shaded":false,"larvae":[]},{"at":{"x":592.0234,"y":141.70721},"radius":19.619566,"depth":5272,"water":5272,"is_shaded":false,"larvae":[]},{"at":{"x":1802.589,"y":915.7416},"radius":19.518597,"depth":2493,"water":2493,"is_shaded":false,"larvae":[]},{"at":{"x":1796.8064,"y":1053.8468},"radius":19.41874,"depth":2165,"water":2165,"is_shaded":false,"larvae":[]},{"at":{"x":887.46204,"y":136.86353},"radius":19.32,"depth":4965,"water":4965,"is_shaded":false,"larvae":[]},{"at":{"x":625.2151,"y":904.99414},"radius":19.222376,"depth":2348,"water":2348,"is_shaded":false,"larvae":[]},{"at":{"x":820.5508,"y":484.098},"radius":19.125868,"depth":2986,"water":2986,"is_shaded":false,"larvae":[]},{"at":{"x":900.0965,"y":870.748},"radius":19.030476,"depth":2592,"water":2592,"is_shaded":false,"larvae":[]},{"at":{"x":645.71564,"y":111.616425},"radius":18.9362,"depth":5165,"water":5165,"is_shaded":false,"larvae":[]},{"at":{"x":73.01461,"y":861.6807},"radius":18.843037,"depth":2160,"water":2160,"is_shaded":false,"larvae":[]},{"at":{"x":1101.3098,"y":308.62122},"radius":18.750992,"depth":2352,"water":2352,"is_shaded":false,"larvae":[]},{"at":{"x":754.30927,"y":203.87236},"radius":18.660063,"depth":5563,"water":5563,"is_shaded":false,"larvae":[]},{"at":{"x":1725.715,"y":914.9958},"radius":18.570248,"depth":4861,"water":4861,"is_shaded":false,"larvae":[]},{"at":{"x":1239.9224,"y":34.85071},"radius":18.48155,"depth":4729,"water":4729,"is_shaded":false,"larvae":[]},{"at":{"x":853.0562,"y":910.87396},"radius":18.393967,"depth":4238,"water":4238,"is_shaded":false,"larvae":[]},{"at":{"x":1499.699,"y":624.9683},"radius":18.3075,"depth":2990,"water":2990,"is_shaded":false,"larvae":[]},{"at":{"x":814.7217,"y":228.56985},"radius":18.222149,"depth":2890,"water":2890,"is_shaded":false,"larvae":[]},{"at":{"x":1721.2563,"y":706.505},"radius":18.137913,"depth":5032,"water":5032,"is_shaded":false,"larvae":[]},{"at":{"x":737.1187,"y":142.9117},"radius":18.054792,"depth":2913,"water":2913,"is_shaded":false,"larvae":[]},{"at":{"x":107.017265,"y":319.088},"radius":17.97279,"depth":3097,"water":3097,"is_shaded":false,"larvae":[]},{"at":{"x":1760.6205,"y":771.9208},"radius":17.891901,"depth":5166,"water":5166,"is_shaded":false,"larvae":[]},{"at":{"x":658.56366,"y":957.8491},"radius":17.812128,"depth":4627,"water":4627,"is_shaded":false,"larvae":[]},{"at":{"x":1464.403,"y":294.83984},"radius":17.73347,"depth":4396,"water":4396,"is_shaded":false,"larvae":[]},{"at":{"x":1321.6797,"y":108.11917},"radius":17.65593,"depth":4795,"water":4795,"is_shaded":false,"larvae":[]},{"at":{"x":690.0871,"y":1073.4689},"radius":17.579504,"depth":3876,"water":3876,"is_shaded":false,"larvae":[]},{"at":{"x":961.7369,"y":534.67346},"radius":17.504194,"depth":2421,"water":2421,"is_shaded":false,"larvae":[]},{"at":{"x":1795.941,"y":256.27142},"radius":17.43,"depth":3703,"water":3703,"is_shaded":false,"larvae":[]},{"at":{"x":1109.8871,"y":970.907},"radius":17.356922,"depth":4194,"water":4194,"is_shaded":false,"larvae":[]},{"at":{"x":282.85757,"y":183.554},"radius":17.28496,"depth":5036,"water":5036,"is_shaded":false,"larvae":[]},{"at":{"x":184.01726,"y":268.8109},"radius":17.214111,"depth":2199,"water":2199,"is_shaded":false,"larvae":[]},{"at":{"x":70.08843,"y":550.05133},"radius":17.14438,"depth":2450,"water":2450,"is_shaded":false,"larvae":[]},{"at":{"x":1168.2833,"y":143.07489},"radius":17.075764,"depth":5168,"water":5168,"is_shaded":false,"larvae":[]},{"at":{"x":980.9137,"y":1119.705},"radius":17.008265,"depth":2144,"water":2144,"is_shaded":false,"larvae":[]},{"at":{"x":419.7357,"y":87.19516},"radius":16.94188,"depth":2155,"water":2155,"is_shaded":false,"larvae":[]},{"at":{"x":946.8619,"y":618.49854},"radius":16.876612,"depth":5838,"water":5838,"is_shaded":false,"larvae":[]},{"at":{"x":1203.4473,"y":888.11273},"radius":16.812458,"depth":4732,"water":4732,"is_shaded":false,"larvae":[]},{"at":{"x":1521.9895,"y":816.36774},"radius":16.749422,"depth":5594,"water":5594,"is_shaded":false,"larvae":[]},{"at":{"x":1183.9846,"y":529.51917},"radius":16.6875,"depth":4462,"water":4462,"is_shaded":false,"larvae":[]},{"at":{"x":1578.2313,"y":498.3521},"radius":16.626694,"depth":4448,"water":4448,"is_shaded":false,"larvae":[]},{"at":{"x":1639.2382,"y":973.82367},"radius":16.567005,"depth":4994,"water":4994,"is_shaded":false,"larvae":[]},{"at":{"x":1786.3081,"y":676.06213},"radius":16.50843,"depth":2155,"water":2155,"is_shaded":false,"larvae":[]},{"at":{"x":692.7739,"y":571.7302},"radius":16.450972,"depth":3975,"water":3975,"is_shaded":false,"larvae":[]},{"at":{"x":1553.4889,"y":396.72357},"radius":16.394629,"depth":5670,"water":5670,"is_shaded":false,"larvae":[]},{"at":{"x":1002.3481,"y":824.9034},"radius":16.339401,"depth":3017,"water":3017,"is_shaded":false,"larvae":[]},{"at":{"x":749.6805,"y":420.60977},"radius":16.28529,"depth":5999,"water":5999,"is_shaded":false,"larvae":[]},{"at":{"x":883.09674,"y":379.51498},"radius":16.232292,"depth":5669,"water":5669,"is_shaded":false,"larvae":[]},{"at":{"x":535.07117,"y":1119.6552},"radius":16.180412,"depth":3366,"water":3366,"is_shaded":false,"larvae":[]},{"at":{"x":137.3346,"y":880.1589},"radius":16.129648,"depth":3848,"water":3848,"is_shaded":false,"larvae":[]},{"at":{"x":1612.5948,"y":340.18304},"radius":16.08,"depth":2583,"water":2583,"is_shaded":false,"larvae":[]},{"at":{"x":1811.445,"y":725.6634},"radius":16.031467,"depth":2371,"water":2371,"is_shaded":false,"larvae":[]},{"at":{"x":1625.3851,"y":523.1703},"radius":15.98405,"depth":2770,"water":2770,"is_shaded":false,"larvae":[]},{"at":{"x":339.90506,"y":511.47067},"radius":15.937748,"depth":1972,"water":1972,"is_shaded":false,"larvae":[]},{"at":{"x":671.38727,"y":480.4169},"radius":15.892562,"depth":5802,"water":5802,"is_shaded":false,"larvae":[]},{"at":{"x":1345.9963,"y":1112.2684},"radius":15.848492,"depth":3624,"water":3624,"is_shaded":false,"larvae":[]},{"at":{"x":413.87775,"y":988.86237},"radius":15.805537,"depth":5943,"water":5943,"is_shaded":false,"larvae":[]},{"at":{"x":137.13466,"y":28.864649},"radius":15.763699,"depth":2654,"water":2654,"is_shaded":false,"larvae":[]},{"at":{"x":986.03735,"y":342.30157},"radius":15.722976,"depth":4489,"water":4489,"is_shaded":false,"larvae":[]},{"at":{"x":421.25192,"y":1120.39},"radius":15.683368,"depth":1791,"water":1791,"is_shaded":false,"larvae":[]},{"at":{"x":939.57587,"y":256.58536},"radius":15.644876,"depth":2644,"water":2644,"is_shaded":false,"larvae":[]},{"at":{"x":1564.4613,"y":881.4154},"radius":15.6075,"depth":4312,"water":4312,"is_shaded":false,"larvae":[]},{"at":{"x":164.63034,"y":955.18256},"radius":15.571239,"depth":2745,"water":2745,"is_shaded":false,"larvae":[]},{"at":{"x":1448.0232,"y":59.067234},"radius":15.536095,"depth":5568,"water":5568,"is_shaded":false,"larvae":[]},{"at":{"x":1075.6675,"y":196.65425},"radius":15.502066,"depth":1956,"water":1956,"is_shaded":false,"larvae":[]},{"at":{"x":725.1573,"y":522.40283},"radius":15.469152,"depth":4473,"water":4473,"is_shaded":false,"larvae":[]},{"at":{"x":921.60583,"y":196.47926},"radius":15.437355,"depth":5870,"water":5870,"is_shaded":false,"larvae":[]},{"at":{"x":1383.4451,"y":940.18304},"radius":15.406673,"depth":1984,"water":1984,"is_shaded":false,"larvae":[]},{"at":{"x":913.2039,"y":324.7997},"radius":15.377108,"depth":4577,"water":4577,"is_shaded":false,"larvae":[]},{"at":{"x":362.8513,"y":1124.7394},"radius":15.348657,"depth":2567,"water":2567,"is_shaded":false,"larvae":[]},{"at":{"x":805.7766,"y":45.01921},"radius":15.321322,"depth":4923,"water":4923,"is_shaded":false,"larvae":[]},{"at":{"x":437.31906,"y":166.82442},"radius":15.295103,"depth":4072,"water":4072,"is_shaded":false,"larvae":[]},{"at":{"x":1677.1248,"y":742.2544},"radius":15.27,"depth":4775,"water":4775,"is_shaded":false,"larvae":[]},{"at":{"x":876.91766,"y":659.1862},"radius":15.246013,"depth":3242,"water":3242,"is_shaded":false,"larvae":[]},{"at":{"x":825.08655,"y":694.2433},"radius":15.223141,"depth":5860,"water":5860,"is_shaded":false,"larvae":[]},{"at":{"x":112.25896,"y":944.37164},"radius":15.201385,"depth":3622,"water":3622,"is_shaded":false,"larvae":[]},{"at":{"x":1595.9775,"y":943.5371},"radius":15.180744,"depth":5635,"water":5635,"is_shaded":false,"larvae":[]},{"at":{"x":604.1365,"y":490.37003},"radius":15.161219,"depth":4791,"water":4791,"is_shaded":false,"larvae":[]},{"at":{"x":1401.9595,"y":281.87943},"radius":15.14281,"depth":2525,"water":2525,"is_shaded":false,"larvae":[]},{"at":{"x":1735.039,"y":225.40067},"radius":15.125517,"depth":4137,"water":4137,"is_shaded":false,"larvae":[]},{"at":{"x":1478.3414,"y":1124.6266},"radius":15.109339,"depth":3444,"water":3444,"is_shaded":false,"larvae":[]},{"at":{"x":1360.7034,"y":69.03009},"radius":15.094276,"depth":4674,"water":4674,"is_shaded":false,"larvae":[]},{"at":{"x":577.3684,"y":828.70435},"radius":15.080331,"depth":2407,"water":2407,"is_shaded":false,"larvae":[]},{"at":{"x":1688.4939,"y":290.80005},"radius":15.0675,"depth":4436,"water":4436,"is_shaded":false,"larvae":[]},{"at":{"x":801.657,"y":432.0818},"radius":15.055785,"depth":3687,"water":3687,"is_shaded":false,"larvae":[]},{"at":{"x":1043.5223,"y":970.1756},"radius":15.045186,"depth":2504,"water":2504,"is_shaded":false,"larvae":[]},{"at":{"x":1767.1581,"y":109.64602},"radius":15.035703,"depth":4569,"water":4569,"is_shaded":false,"larvae":[]},{"at":{"x":348.76648,"y":46.20429},"radius":15.027335,"depth":4981,"water":4981,"is_shaded":false,"larvae":[]},{"at":{"x":1036.9293,"y":919.7552},"radius":15.020082,"depth":2806,"water":2806,"is_shaded":false,"larvae":[]},{"at":{"x":1296.7615,"y":1072.6212},"radius":15.013947,"depth":2470,"water":2470,"is_shaded":false,"larvae":[]},{"at":{"x":1814.1672,"y":571.1076},"radius":15.008925,"depth":4126,"water":4126,"is_shaded":false,"larvae":[]},{"at":{"x":1212.8344,"y":416.95987},"radius":15.005021,"depth":4408,"water":4408,"is_shaded":false,"larvae":[]},{"at":{"x":407.17697,"y":233.49875},"radius":15.002232,"depth":2903,"water":2903,"is_shaded":false,"larvae":[]},{"at":{"x":1523.8293,"y":324.60577},"radius":15.000558,"depth":5170,"water":5170,"is_shaded":false,"larvae":[]},{"at":{"x":897.18243,"y":570.4719},"radius":24.97972,"depth":5500,"water":5500,"is_shaded":false,"larvae":[]}],"nursery":{"ledger":{"mothers":[[0,{"name":"Alba","family":"wary","carried":63,"eggs":{"unlaid":0,"developing":63,"eaten":0,"dried":0,"starved":0,"grown":0},"finds":[{"puddle":154,"larvae":0,"tadpoles":0,"room":30,"dry_risk":10},{"puddle":205,"larvae":0,"tadpoles":0,"room":22,"dry_risk":3},{"puddle":87,"larvae":0,"tadpoles":0,"room":61,"dry_risk":0}],"nests":[{"puddle":87,"laid":63,"developing":63,"grown":0}]}],[1,{"name":"Bruma","family":"wary","carried":57,"eggs":{"unlaid":57,"developing":0,"eaten":0,"dried":0,"starved":0,"grown":0},"finds":[],"nests":[]}],[2,{"name":"Cala","family":"wary","carried":55,"eggs":{"unlaid":55,"developing":0,"eaten":0,"dried":0,"starved":0,"grown":0},"finds":[],"nests":[]}],[3,{"name":"Dalia","family":"wary","carried":61,"eggs":{"unlaid":61,"developing":0,"eaten":0,"dried":0,"starved":0,"grown":0},"finds":[],"nests":[]}],[4,{"name":"Elma","family":"wary","carried":48,"eggs":{"unlaid":48,"developing":0,"eaten":0,"dried":0,"starved":0,"grown":0},"finds":[{"puddle":114,"larvae":0,"tadpoles":0,"room":45,"dry_risk":6},{"puddle":60,"larvae":0,"tadpoles":0,"room":85,"dry_risk":0}],"nests":[]}],[5,{"name":"Flora","family":"wary","carried":51,"eggs":{"unlaid":51,"developing":0,"eaten":0,"dried":0,"starved":0,"grown":0},"finds":[],"nests":[]}],[6,{"name":"Gala","family":"wary","carried":54,"eggs":{"unlaid":54,"developing":0,"eaten":0,"dried":0,"starved":0,"grown":0},"finds":[],"nests":[]}],[7,{"name":"Hiedra","family":"wary","carried":62,"eggs":{"unlaid":62,"developing":0,"eaten":0,"dried":0,"starved":0,"grown":0},"finds":[],"nests":[]}],[8,{"name":"Iris","family":"wary","carried":45,"eggs":{"unlaid":45,"developing":0,"eaten":0,"dried":0,"starved":0,"grown":0},"finds":[],"nests":[]}],[9,{"name":"Jara","family":"wary","carried":52,"eggs":{"unlaid":52,"developing":0,"eaten":0,"dried":0,"starved":0,"grown":0},"finds":[{"puddle":23,"larvae":0,"tadpoles":0,"room":134,"dry_risk":0}],"nests":[]}],[10,{"name":"Kira","family":"wary","carried":52,"eggs":{"unlaid":52,"developing":0,"eaten":0,"dried":0,"starved":0,"grown":0},"finds":[{"puddle":48,"larvae":0,"tadpoles":0,"room":99,"dry_risk":13},{"puddle":213,"larvae":0,"tadpoles":0,"room":22,"dry_risk":0}],"nests":[]}],[11,{"name":"Luna","family":"wary","carried":46,"eggs":{"unlaid":46,"developing":0,"eaten":0,"dried":0,"starved":0,"grown":0},"finds":[],"nests":[]}],[60,{"name":"Malva","family":"loner","carried":63,"eggs":{"unlaid":63,"developing":0,"eaten":0,"dried":0,"starved":0,"grown":0},"finds":[{"puddle":190,"larvae":0,"tadpoles":0,"room":24,"dry_risk":84},{"puddle":47,"larvae":0,"tadpoles":0,"room":100,"dry_risk":23}],"nests":[]}],[61,{"name":"Nube","family":"loner","carried":55,"eggs":{"unlaid":55,"developing":0,"eaten":0,"dried":0,"starved":0,"grown":0},"finds":[],"nests":[]}],[62,{"name":"Oliva","family":"loner","carried":65,"eggs":{"unlaid":65,"developing":0,"eaten":0,"dried":0,"starved":0,"grown":0},"finds":[{"puddle":64,"larvae":0,"tadpoles":0,"room":80,"dry_risk":10},{"puddle":108,"larvae":0,"tadpoles":0,"room":48,"dry_risk":61}],"nests":[]}],[63,{"name":"Perla","family":"loner","carried":47,"eggs":{"unlaid":47,"developing":0,"eaten":0,"dried":0,"starved":0,"grown":0},"finds":[],"nests":[]}],[64,{"name":"Quina","family":"loner","carried":53,"eggs":{"unlaid":53,"developing":0,"eaten":0,"dried":0,"starved":0,"grown":0},"finds":[],"nests":[]}],[65,{"name":"Rosa","family":"loner","carried":52,"eggs":{"unlaid":52,"developing":0,"eaten":0,"dried":0,"starved":0,"grown":0},"finds":[],"nests":[]}],[66,{"name":"Selva","family":"loner","carried":60,"eggs":{"unlaid":60,"developing":0,"eaten":0,"dried":0,"starved":0,"grown":0},"finds":[{"puddle":27,"larvae":0,"tadpoles":0,"room":128,"dry_risk":0},{"puddle":219,"larvae":0,"tadpoles":0,"room":22,"dry_risk":0}],"nests":[]}],[67,{"name":"Tila","family":"loner","carried":63,"eggs":{"unlaid":0,"developing":63,"eaten":0,"dried":0,"starved":0,"grown":0},"finds":[{"puddle":95,"larvae":0,"tadpoles":0,"room":55,"dry_risk":30},{"puddle":208,"larvae":0,"tadpoles":0,"room":22,"dry_risk":50},{"puddle":31,"larvae":0,"tadpoles":0,"room":121,"dry_risk":0}],"nests":[{"puddle":31,"laid":63,"developing":63,"grown":0}]}],[68,{"name":"Uva","family":"loner","carried":53,"eggs":{"unlaid":53,"developing":0,"eaten":0,"dried":0,"starved":0,"grown":0},"finds":[{"puddle":57,"larvae":0,"tadpoles":0,"room":88,"dry_risk":0},{"puddle":121,"larvae":0,"tadpoles":0,"room":41,"dry_risk":20}],"nests":[]}],[69,{"name":"Vega","family":"loner","carried":47,"eggs":{"unlaid":47,"developing":0,"eaten":0,"dried":0,"starved":0,"grown":0},"finds":[],"nests":[]}],[70,{"name":"Willa","family":"loner","carried":52,"eggs":{"unlaid":52,"developing":0,"eaten":0,"dried":0,"starved":0,"grown":0},"finds":[{"puddle":80,"larvae":0,"tadpoles":0,"room":67,"dry_risk":20}],"nests":[]}],[71,{"name":"Xana","family":"loner","carried":60,"eggs":{"unlaid":0,"developing":60,"eaten":0,"dried":0,"starved":0,"grown":0},"finds":[{"puddle":200,"larvae":0,"tadpoles":0,"room":23,"dry_risk":0},{"puddle":199,"larvae":0,"tadpoles":0,"room":23,"dry_risk":20},{"puddle":2,"larvae":0,"tadpoles":0,"room":172,"dry_risk":0}],"nests":[{"puddle":2,"laid":60,"developing":60,"grown":0}]}],[120,{"name":"Yuca","family":"prudent","carried":59,"eggs":{"unlaid":59,"developing":0,"eaten":0,"dried":0,"starved":0,"grown":0},"finds":[],"nests":[]}],[121,{"name":"Zarza","family":"prudent","carried":52,"eggs":{"unlaid":52,"developing":0,"eaten":0,"dried":0,"starved":0,"grown":0},"finds":[],"nests":[]}],[122,{"name":"Brisa","family":"prudent","carried":54,"eggs":{"unlaid":54,"developing":0,"eaten":0,"dried":0,"starved":0,"grown":0},"finds":[],"nests":[]}],[123,{"name":"Ceiba","family":"prudent","carried":61,"eggs":{"unlaid":61,"developing":0,"eaten":0,"dried":0,"starved":0,"grown":0},"finds":[{"puddle":46,"larvae":0,"tadpoles":0,"room":101,"dry_risk":0},{"puddle":188,"larvae":0,"tadpoles":0,"room":24,"dry_risk":33}],"nests":[]}],[124,{"name":"Duna","family":"prudent","carried":64,"eggs":{"unlaid":64,"developing":0,"eaten":0,"dried":0,"starved":0,"grown":0},"finds":[],"nests":[]}],[125,{"name":"Gota","family":"prudent","carried":46,"eggs":{"unlaid":46,"developing":0,"eaten":0,"dried":0,"starved":0,"grown":0},"finds":[{"puddle":175,"larvae":0,"tadpoles":0,"room":25,"dry_risk":10},{"puddle":137,"larvae":0,"tadpoles":0,"room":35,"dry_risk":81}],"nests":[]}],[126,{"name":"Lima","family":"prudent","carried":45,"eggs":{"unlaid":45,"developing":0,"eaten":0,"dried":0,"starved":0,"grown":0},"finds":[],"nests":[]}],[127,{"name":"Menta","family":"prudent","carried":59,"eggs":{"unlaid":59,"developing":0,"eaten":0,"dried":0,"starved":0,"grown":0},"finds":[{"puddle":43,"larvae":0,"tadpoles":0,"room":105,"dry_risk":3}],"nests":[]}],[128,{"name":"Nuez","family":"prudent","carried":64,"eggs":{"unlaid":64,"developing":0,"eaten":0,"dried":0,"starved":0,"grown":0},"finds":[],"nests":[]}],[129,{"name":"Ola","family":"prudent","carried":58,"eggs":{"unlaid":58,"developing":0,"eaten":0,"dried":0,"starved":0,"grown":0},"finds":[],"nests":[]}],[130,{"name":"Palma","family":"prudent","carried":49,"eggs":{"unlaid":49,"developing":0,"eaten":0,"dried":0,"starved":0,"grown":0},"finds":[{"puddle":96,"larvae":0,"tadpoles":0,"room":55,"dry_risk":0}],"nests":[]}],[131,{"name":"Ruda","family":"prudent","carried":54,"eggs":{"unlaid":54,"developing":0,"eaten":0,"dried":0,"starved":0,"grown":0},"finds":[],"nests":[]}],[180,{"name":"Sol","family":"hedger","carried":49,"eggs":{"unlaid":49,"developing":0,"eaten":0,"dried":0,"starved":0,"grown":0},"finds":[{"puddle":130,"larvae":0,"tadpoles":0,"room":38,"dry_risk":40}],"nests":[]}],[181,{"name":"Abril","family":"hedger","carried":64,"eggs":{"unlaid":24,"developing":40,"eaten":0,"dried":0,"starved":0,"grown":0},"finds":[{"puddle":4,"larvae":0,"tadpoles":0,"room":167,"dry_risk":0},{"puddle":200,"larvae":0,"tadpoles":0,"room":23,"dry_risk":0}],"nests":[{"puddle":4,"laid":20,"developing":20,"grown":0},{"puddle":200,"laid":20,"developing":20,"grown":0}]}],[182,{"name":"Laia","family":"hedger","carried":57,"eggs":{"unlaid":57,"developing":0,"eaten":0,"dried":0,"starved":0,"grown":0},"finds":[],"nests":[]}],[183,{"name":"Mabel","family":"hedger","carried":61,"eggs":{"unlaid":61,"developing":0,"eaten":0,"dried":0,"starved":0,"grown":0},"finds":[],"nests":[]}],[184,{"name":"Bea","family":"hedger","carried":56,"eggs":{"unlaid":56,"developing":0,"eaten":0,"dried":0,"starved":0,"grown":0},"finds":[],"nests":[]}],[185,{"name":"Carla","family":"hedger","carried":52,"eggs":{"unlaid":52,"developing":0,"eaten":0,"dried":0,"starved":0,"grown":0},"finds":[],"nests":[]}],[186,{"name":"Rama","family":"hedger","carried":62,"eggs":{"unlaid":62,"developing":0,"eaten":0,"dried":0,"starved":0,"grown":0},"finds":[],"nests":[]}],[187,{"name":"Eda","family":"hedger","carried":49,"eggs":{"unlaid":49,"developing":0,"eaten":0,"dried":0,"starved":0,"grown":0},"finds":[],"nests":[]}],[188,{"name":"Nadia","family":"hedger","carried":64,"eggs":{"unlaid":64,"developing":0,"eaten":0,"dried":0,"starved":0,"grown":0},"finds":[],"nests":[]}],[189,{"name":"Pansy","family":"hedger","carried":52,"eggs":{"unlaid":52,"developing":0,"eaten":0,"dried":0,"starved":0,"grown":0},"finds":[],"nests":[]}],[190,{"name":"Sabia","family":"hedger","carried":52,"eggs":{"unlaid":12,"developing":40,"eaten":0,"dried":0,"starved":0,"grown":0},"finds":[{"puddle":0,"larvae":0,"tadpoles":0,"room":175,"dry_risk":0},{"puddle":72,"larvae":0,"tadpoles":0,"room":74,"dry_risk":0}],"nests":[{"puddle":0,"laid":20,"developing":20,"grown":0},{"puddle":72,"laid":20,"developing":20,"grown":0}]}],[191,{"name":"Daisy","family":"hedger","carried":46,"eggs":{"unlaid":46,"developing":0,"eaten":0,"dried":0,"starved":0,"grown":0},"finds":[],"nests":[]}],[240,{"name":"Hada","family":"hasty","carried":58,"eggs":{"unlaid":0,"developing":58,"eaten":0,"dried":0,"starved":0,"grown":0},"finds":[{"puddle":203,"larvae":0,"tadpoles":0,"room":22,"dry_risk":0}],"nests":[{"puddle":203,"laid":58,"developing":58,"grown":0}]}],[241,{"name":"Ida","family":"hasty","carried":77,"eggs":{"unlaid":77,"developing":0,"eaten":0,"dried":0,"starved":0,"grown":0},"finds":[],"nests":[]}],[242,{"name":"Talia","family":"hasty","carried":77,"eggs":{"unlaid":77,"developing":0,"eaten":0,"dried":0,"starved":0,"grown":0},"finds":[],"nests":[]}],[243,{"name":"Faye","family":"hasty","carried":74,"eggs":{"unlaid":0,"developing":74,"eaten":0,"dried":0,"starved":0,"grown":0},"finds":[{"puddle":138,"larvae":0,"tadpoles":0,"room":34,"dry_risk":64}],"nests":[{"puddle":138,"laid":74,"developing":74,"grown":0}]}],[244,{"name":"Gaia","family":"hasty","carried":71,"eggs":{"unlaid":71,"developing":0,"eaten":0,"dried":0,"starved":0,"grown":0},"finds":[],"nests":[]}],[245,{"name":"Jade","family":"hasty","carried":69,"eggs":{"unlaid":69,"developing":0,"eaten":0,"dried":0,"starved":0,"grown":0},"finds":[],"nests":[]}],[246,{"name":"Kaia","family":"hasty","carried":58,"eggs":{"unlaid":0,"developing":58,"eaten":0,"dried":0,"starved":0,"grown":0},"finds":[{"puddle":77,"larvae":0,"tadpoles":0,"room":69,"dry_risk":0}],"nests":[{"puddle":77,"laid":58,"developing":58,"grown":0}]}],[247,{"name":"Oda","family":"hasty","carried":64,"eggs":{"unlaid":64,"developing":0,"eaten":0,"dried":0,"starved":0,"grown":0},"finds":[],"nests":[]}],[248,{"name":"Zara","family":"hasty","carried":64,"eggs":{"unlaid":64,"developing":0,"eaten":0,"dried":0,"starved":0,"grown":0},"finds":[],"nests":[]}],[249,{"name":"Vera","family":"hasty","carried":60,"eggs":{"unlaid":60,"developing":0,"eaten":0,"dried":0,"starved":0,"grown":0},"finds":[],"nests":[]}],[250,{"name":"Yara","family":"hasty","carried":66,"eggs":{"unlaid":0,"developing":66,"eaten":0,"dried":0,"starved":0,"grown":0},"finds":[{"puddle":149,"larvae":0,"tadpoles":0,"room":31,"dry_risk":0}],"nests":[{"puddle":149,"laid":66,"developing":66,"grown":0}]}],[251,{"name":"Ada","family":"hasty","carried":78,"eggs":{"unlaid":13,"developing":65,"eaten":0,"dried":0,"starved":0,"grown":0},"finds":[{"puddle":172,"larvae":0,"tadpoles":0,"room":26,"dry_risk":0}],"nests":[{"puddle":172,"laid":65,"developing":65,"grown":0}]}]],"carried":3461,"survivors":[],"retired":[{"unlaid":0,"developing":0,"eaten":0,"dried":0,"starved":0,"grown":0},{"unlaid":0,"developing":0,"eaten":0,"dried":0,"starved":0,"grown":0},{"unlaid":0,"developing":0,"eaten":0,"dried":0,"starved":0,"grown":0},{"unlaid":0,"developing":0,"eaten":0,"dried":0,"starved":0,"grown":0},{"unlaid":0,"developing":0,"eaten":0,"dried":0,"starved":0,"grown":0}],"next_id":252,"nights":[[1,{"carried":3461,"retired":{"unlaid":0,"developing":0,"eaten":0,"dried":0,"starved":0,"grown":0}}]]},"broods":[{"mother":181,"nest":0,"puddle":4,"side":{"x":0.9286678,"y":-0.3709126},"laid_at":34,"growth":200},{"mother":190,"nest":0,"puddle":0,"side":{"x":-0.14796354,"y":0.9889928},"laid_at":41,"growth":200},{"mother":240,"nest":0,"puddle":203,"side":{"x":-0.91659665,"y":-0.3998133},"laid_at":47,"growth":200},{"mother":243,"nest":0,"puddle":138,"side":{"x":0.022436725,"y":0.9997483},"laid_at":49,"growth":200},{"mother":250,"nest":0,"puddle":149,"side":{"x":0.69001985,"y":-0.72379035},"laid_at":73,"growth":100},{"mother":246,"nest":0,"puddle":77,"side":{"x":-0.86933225,"y":0.49422827},"laid_at":87,"growth":0},{"mother":67,"nest":0,"puddle":31,"side":{"x":-0.9428899,"y":0.33310434},"laid_at":88,"growth":0},{"mother":71,"nest":0,"puddle":2,"side":{"x":-0.9073635,"y":-0.42034695},"laid_at":89,"growth":0},{"mother":251,"nest":0,"puddle":172,"side":{"x":-0.27704152,"y":0.9608579},"laid_at":91,"growth":0},{"mother":181,"nest":1,"puddle":200,"side":{"x":-0.9847341,"y":-0.17406492},"laid_at":94,"growth":0},{"mother":0,"nest":0,"puddle":87,"side":{"x":-0.1501938,"y":-0.98865664},"laid_at":100,"growth":0},{"mother":190,"nest":1,"puddle":72,"side":{"x":0.52046055,"y":-0.8538857},"laid_at":106,"growth":0}],"passings":[]},"frogs":[{"id":0,"wakes":26,"errand":{"whipping":[87,63]},"from":{"x":1757.3513,"y":281.72256},"to":{"x":1757.3513,"y":281.72256},"facing":{"x":0.1501938,"y":0.98865664},"began":100,"ends":132},{"id":1,"wakes":192,"errand":"hiding","from":{"x":1296.7579,"y":688.9352},"to":{"x":1296.7579,"y":688.9352},"facing":{"x":-0.7519169,"y":0.6592579},"began":0,"ends":192},{"id":2,"wakes":175,"errand":"hiding","from":{"x":499.76727,"y":1069.5902},"to":{"x":499.76727,"y":1069.5902},"facing":{"x":-0.96790475,"y":-0.25131732},"began":0,"ends":175},{"id":3,"wakes":126,"errand":"hiding","from":{"x":1553.2618,"y":78.5326},"to":{"x":1553.2618,"y":78.5326},"facing":{"x":0.25294822,"y":0.9674798},"began":0,"ends":126},{"id":4,"wakes":49,"errand":{"seeking":165},"from":{"x":1099.5524,"y":486.78372},"to":{"x":1164.6345,"y":519.7251},"facing":{"x":0.89222133,"y":0.45159844},"began":105,"ends":120},{"id":5,"wakes":133,"errand":"hiding","from":{"x":177.47388,"y":813.0928},"to":{"x":177.47388,"y":813.0928},"facing":{"x":0.026105009,"y":0.9996592},"began":0,"ends":133},{"id":6,"wakes":196,"errand":"hiding","from":{"x":1284.2529,"y":781.4865},"to":{"x":1284.2529,"y":781.4865},"facing":{"x":-0.79093206,"y":0.61190397},"began":0,"ends":196},{"id":7,"wakes":138,"errand":"hiding","from":{"x":0.65935135,"y":249.35294},"to":{"x":0.65935135,"y":249.35294},"facing":{"x":0.7903898,"y":0.6126043},"began":0,"ends":138},{"id":8,"wakes":200,"errand":"hiding","from":{"x":1267.3593,"y":292.05078},"to":{"x":1267.3593,"y":292.05078},"facing":{"x":-0.26999015,"y":-0.9628631},"began":0,"ends":200},{"id":9,"wakes":80,"errand":{"seeking":121},"from":{"x":1430.0717,"y":833.8945},"to":{"x":1435.0631,"y":895.97925},"facing":{"x":0.08013883,"y":0.9967838},"began":103,"ends":113},{"id":10,"wakes":47,"errand":{"seeking":161},"from":{"x":331.49832,"y":56.348495},"to":{"x":399.023,"y":79.95427},"facing":{"x":0.9439798,"y":0.33000335},"began":98,"ends":113},{"id":11,"wakes":172,"errand":"hiding","from":{"x":763.5198,"y":447.04352},"to":{"x":763.5198,"y":447.04352},"facing":{"x":-0.99364924,"y":-0.11252176},"began":0,"ends":172},{"id":60,"wakes":55,"errand":{"seeking":159},"from":{"x":1118.9893,"y":205.61884},"to":{"x":1154.6183,"y":160.41292},"facing":{"x":0.61900353,"y":-0.7853883},"began":106,"ends":116},{"id":61,"wakes":114,"errand":"hiding","from":{"x":471.30988,"y":907.953},"to":{"x":471.30988,"y":907.953},"facing":{"x":0.9974822,"y":0.07091787},"began":0,"ends":114},{"id":62,"wakes":33,"errand":{"tasting":83},"from":{"x":71.14815,"y":641.77905},"to":{"x":71.14815,"y":641.77905},"facing":{"x":-0.53113985,"y":-0.8472842},"began":94,"ends":112},{"id":63,"wakes":126,"errand":"hiding","from":{"x":1485.8851,"y":1063.6775},"to":{"x":1485.8851,"y":1063.6775},"facing":{"x":-0.9961135,"y":0.08807903},"began":0,"ends":126},{"id":64,"wakes":174,"errand":"hiding","from":{"x":380.52054,"y":95.01749},"to":{"x":380.52054,"y":95.01749},"facing":{"x":-0.9257329,"y":-0.3781779},"began":0,"ends":174},{"id":65,"wakes":110,"errand":{"seeking":62},"from":{"x":766.9788,"y":20.924494},"to":{"x":741.35126,"y":38.293777},"facing":{"x":-0.82778853,"y":0.5610402},"began":110,"ends":115},{"id":66,"wakes":59,"errand":{"seeking":176},"from":{"x":1534.3665,"y":307.60605},"to":{"x":1593.1348,"y":332.0792},"facing":{"x":0.92315304,"y":0.38443267},"began":110,"ends":125},{"id":67,"wakes":9,"errand":{"whipping":[31,63]},"from":{"x":602.48425,"y":798.8179},"to":{"x":602.48425,"y":798.8179},"facing":{"x":0.9428899,"y":-0.33310434},"began":88,"ends":120},{"id":68,"wakes":23,"errand":{"tasting":187},"from":{"x":1546.0028,"y":890.57794},"to":{"x":1546.0028,"y":890.57794},"facing":{"x":0.89571834,"y":-0.44462195},"began":94,"ends":112},{"id":69,"wakes":163,"errand":"hiding","from":{"x":341.72342,"y":1091.2507},"to":{"x":341.72342,"y":1091.2507},"facing":{"x":-0.7582445,"y":0.6519703},"began":0,"ends":163},{"id":70,"wakes":75,"errand":{"tasting":143},"from":{"x":1522.5201,"y":629.7048},"to":{"x":1522.5201,"y":629.7048},"facing":{"x":-0.97913396,"y":-0.2032157},"began":108,"ends":126},{"id":71,"wakes":10,"errand":{"whipping":[2,60]},"from":{"x":908.5508,"y":695.14355},"to":{"x":908.5508,"y":695.14355},"facing":{"x":0.9073635,"y":0.42034695},"began":89,"ends":121},{"id":120,"wakes":183,"errand":"hiding","from":{"x":1130.0848,"y":451.36133},"to":{"x":1130.0848,"y":451.36133},"facing":{"x":0.63056415,"y":-0.7761371},"began":0,"ends":183},{"id":121,"wakes":129,"errand":"hiding","from":{"x":85.081985,"y":816.49805},"to":{"x":85.081985,"y":816.49805},"facing":{"x":-0.9666507,"y":-0.2560984},"began":0,"ends":129},{"id":122,"wakes":91,"errand":{"tasting":96},"from":{"x":1395.5892,"y":657.7898},"to":{"x":1395.5892,"y":657.7898},"facing":{"x":-0.64540064,"y":0.7638442},"began":101,"ends":119},{"id":123,"wakes":34,"errand":{"tasting":201},"from":{"x":131.04688,"y":951.7953},"to":{"x":131.04688,"y":951.7953},"facing":{"x":-0.9300307,"y":-0.3674818},"began":105,"ends":123},{"id":124,"wakes":166,"errand":"hiding","from":{"x":495.561,"y":240.74283},"to":{"x":495.561,"y":240.74283},"facing":{"x":0.68903863,"y":-0.7247246},"began":0,"ends":166},{"id":125,"wakes":27,"errand":{"tasting":201},"from":{"x":108.55313,"y":924.51306},"to":{"x":108.55313,"y":924.51306},"facing":{"x":0.18344404,"y":0.98303014},"began":103,"ends":121},{"id":126,"wakes":141,"errand":"hiding","from":{"x":1200.0897,"y":465.39984},"to":{"x":1200.0897,"y":465.39984},"facing":{"x":0.9999991,"y":0.001328008},"began":0,"ends":141},{"id":127,"wakes":79,"errand":{"seeking":52},"from":{"x":253.11398,"y":447.0332},"to":{"x":221.2906,"y":502.3659},"facing":{"x":-0.49855438,"y":0.8668583},"began":102,"ends":117},{"id":128,"wakes":174,"errand":"hiding","from":{"x":661.181,"y":362.452},"to":{"x":661.181,"y":362.452},"facing":{"x":0.123904064,"y":0.9922942},"began":0,"ends":174},{"id":129,"wakes":135,"errand":"hiding","from":{"x":935.12854,"y":1116.0277},"to":{"x":935.12854,"y":1116.0277},"facing":{"x":0.48356727,"y":-0.8753072},"began":0,"ends":135},{"id":130,"wakes":66,"errand":{"tasting":91},"from":{"x":1342.7628,"y":726.79517},"to":{"x":1342.7628,"y":726.79517},"facing":{"x":-0.120526955,"y":0.9927101},"began":99,"ends":117},{"id":131,"wakes":145,"errand":"hiding","from":{"x":1042.182,"y":474.3655},"to":{"x":1042.182,"y":474.3655},"facing":{"x":0.67726743,"y":-0.73573697},"began":0,"ends":145},{"id":180,"wakes":67,"errand":{"tasting":140},"from":{"x":1748.6527,"y":920.4194},"to":{"x":1748.6527,"y":920.4194},"facing":{"x":-0.97316617,"y":-0.23010321},"began":105,"ends":123},{"id":181,"wakes":11,"errand":{"whipping":[200,20]},"from":{"x":805.1721,"y":690.72314},"to":{"x":805.1721,"y":690.72314},"facing":{"x":0.9847341,"y":0.17406492},"began":94,"ends":126},{"id":182,"wakes":92,"errand":{"tasting":174},"from":{"x":513.8937,"y":1120.0082},"to":{"x":513.8937,"y":1120.0082},"facing":{"x":0.99986106,"y":-0.016667616},"began":97,"ends":115},{"id":183,"wakes":172,"errand":"hiding","from":{"x":1752.3854,"y":806.5412},"to":{"x":1752.3854,"y":806.5412},"facing":{"x":0.81194216,"y":-0.58373785},"began":0,"ends":172},{"id":184,"wakes":182,"errand":"hiding","from":{"x":1510.4232,"y":1084.4363},"to":{"x":1510.4232,"y":1084.4363},"facing":{"x":-0.77577835,"y":0.63100547},"began":0,"ends":182},{"id":185,"wakes":109,"errand":{"seeking":4},"from":{"x":745.26984,"y":732.6078},"to":{"x":736.7879,"y":725.77954},"facing":{"x":-0.7789522,"y":-0.6270832},"began":109,"ends":114},{"id":186,"wakes":140,"errand":"hiding","from":{"x":880.3841,"y":323.89258},"to":{"x":880.3841,"y":323.89258},"facing":{"x":0.7397139,"y":0.6729215},"began":0,"ends":140},{"id":187,"wakes":170,"errand":"hiding","from":{"x":1048.5991,"y":796.0623},"to":{"x":1048.5991,"y":796.0623},"facing":{"x":0.7694446,"y":-0.63871354},"began":0,"ends":170},{"id":188,"wakes":150,"errand":"hiding","from":{"x":307.52676,"y":209.65216},"to":{"x":307.52676,"y":209.65216},"facing":{"x":0.93960696,"y":-0.34225532},"began":0,"ends":150},{"id":189,"wakes":195,"errand":"hiding","from":{"x":678.34216,"y":604.05865},"to":{"x":678.34216,"y":604.05865},"facing":{"x":0.97089654,"y":-0.23949929},"began":0,"ends":195},{"id":190,"wakes":18,"errand":{"whipping":[72,20]},"from":{"x":490.52756,"y":1009.82776},"to":{"x":490.52756,"y":1009.82776},"facing":{"x":-0.52046055,"y":0.8538857},"began":106,"ends":138},{"id":191,"wakes":149,"errand":"hiding","from":{"x":1331.9719,"y":797.24274},"to":{"x":1331.9719,"y":797.24274},"facing":{"x":0.99799335,"y":-0.06331891},"began":0,"ends":149},{"id":240,"wakes":24,"errand":"gone","from":{"x":585.6777,"y":482.31842},"to":{"x":524.2058,"y":439.35083},"facing":{"x":-0.81962454,"y":-0.572901},"began":79,"ends":94},{"id":241,"wakes":88,"errand":{"tasting":44},"from":{"x":1497.7286,"y":734.52026},"to":{"x":1497.7286,"y":734.52026},"facing":{"x":-0.98512113,"y":-0.171861},"began":93,"ends":111},{"id":242,"wakes":205,"errand":"hiding","from":{"x":214.84073,"y":416.55463},"to":{"x":214.84073,"y":416.55463},"facing":{"x":0.3507464,"y":0.9364705},"began":0,"ends":205},{"id":243,"wakes":26,"errand":"gone","from":{"x":1101.8413,"y":332.30383},"to":{"x":1068.6589,"y":399.56403},"facing":{"x":-0.4424315,"y":0.8968023},"began":81,"ends":96},{"id":244,"wakes":195,"errand":"hiding","from":{"x":1813.8054,"y":286.33707},"to":{"x":1813.8054,"y":286.33707},"facing":{"x":-0.44783056,"y":-0.8941184},"began":0,"ends":195},{"id":245,"wakes":132,"errand":"hiding","from":{"x":29.00115,"y":857.8871},"to":{"x":29.00115,"y":857.8871},"facing":{"x":-0.7472938,"y":-0.6644938},"began":0,"ends":132},{"id":246,"wakes":64,"errand":{"whipping":[77,58]},"from":{"x":403.18402,"y":925.69403},"to":{"x":403.18402,"y":925.69403},"facing":{"x":0.86933225,"y":-0.49422827},"began":87,"ends":119},{"id":247,"wakes":194,"errand":"hiding","from":{"x":1041.8715,"y":777.3478},"to":{"x":1041.8715,"y":777.3478},"facing":{"x":0.42004535,"y":-0.9075031},"began":0,"ends":194},{"id":248,"wakes":129,"errand":"hiding","from":{"x":27.24979,"y":950.63525},"to":{"x":27.24979,"y":950.63525},"facing":{"x":-0.5194889,"y":0.8544772},"began":0,"ends":129},{"id":249,"wakes":164,"errand":"hiding","from":{"x":1585.6842,"y":323.46088},"to":{"x":1585.6842,"y":323.46088},"facing":{"x":-0.68215835,"y":0.73120445},"began":0,"ends":164},{"id":250,"wakes":45,"errand":"leaving","from":{"x":674.2685,"y":941.3757},"to":{"x":734.3349,"y":896.46436},"facing":{"x":0.80088544,"y":-0.5988176},"began":105,"ends":120},{"id":251,"wakes":68,"errand":{"whipping":[172,65]},"from":{"x":743.78357,"y":441.06192},"to":{"x":743.78357,"y":441.06192},"facing":{"x":0.27704152,"y":-0.9608579},"began":91,"ends":123}],"dragonflies":[],"history":[[12,12,12,12,12]],"adults":[400,400,400,400,400],"grown_by_last_dusk":[0,0,0,0,0],"luck":{"seed":17480536189711479585}},"alone":{"now":110,"weather":{"began":-100,"ends":0,"next":1340},"puddles":[{"at":{"x":530.67664,"y":908.91003},"radius":42,"depth":6628,"water":6518,"is_shaded":false,"larvae":[]},{"at":{"x":1195.1659,"y":1081.4192},"radius":41.755104,"depth":7528,"water":7418,"is_shaded":false,"larvae":[]},{"at":{"x":950.7535,"y":714.69446},"radius":41.511322,"depth":7351,"water":7241,"is_shaded":false,"larvae":[]},{"at":{"x":1487.9373,"y":448.78836},"radius":41.268658,"depth":5556,"water":5446,"is_shaded":false,"larvae":[]},{"at":{"x":700.935,"y":696.9167},"radius":41.027107,"depth":8206,"water":8096,"is_shaded":false,"larvae":[]},{"at":{"x":461.08466,"y":308.94907},"radius":40.786674,"depth":5478,"water":5368,"is_shaded":false,"larvae":[]},{"at":{"x":1362.1588,"y":530.8719},"radius":40.547356,"depth":6338,"water":6228,"is_shaded":false,"larvae":[]},{"at":{"x":1604.2092,"y":1062.9164},"radius":40.309155,"depth":6808,"water":6698,"is_shaded":false,"larvae":[]},{"at":{"x":1517.1129,"y":122.416016},"radius":40.072067,"depth":5947,"water":5837,"is_shaded":false,"larvae":[]},{"at":{"x":615.27594,"y":404.37857},"radius":39.836094,"depth":5773,"water":5663,"is_shaded":false,"larvae":[]},{"at":{"x":105.150635,"y":463.78998},"radius":39.601242,"depth":7638,"water":7528,"is_shaded":false,"larvae":[]},{"at":{"x":1129.7599,"y":759.90717},"radius":39.3675,"depth":7501,"water":7391,"is_shaded":false,"larvae":[]},{"at":{"x":324.71814,"y":319.15485},"radius":39.134876,"depth":4355,"water":4245,"is_shaded":false,"larvae":[]},{"at":{"x":1001.3672,"y":158.69281},"radius":38.903366,"depth":7253,"water":7143,"is_shaded":false,"larvae":[]},{"at":{"x":1251.0194,"y":157.03271},"radius":38.672974,"depth":5269,"water":5159,"is_shaded":false,"larvae":[]},{"at":{"x":1406.4823,"y":1015.28827},"radius":38.4437,"depth":5419,"water":5309,"is_shaded":false,"larvae":[]},{"at":{"x":1037.2583,"y":569.5474},"radius":38.215538,"depth":6270,"water":6160,"is_shaded":false,"larvae":[]},{"at":{"x":515.8211,"y":100.12007},"radius":37.988495,"depth":6191,"water":6081,"is_shaded":false,"larvae":[]},{"at":{"x":817.1168,"y":609.18445},"radius":37.76256,"depth":4320,"water":4210,"is_shaded":false,"larvae":[]},{"at":{"x":414.7026,"y":598.98303},"radius":37.53775,"depth":7373,"water":7263,"is_shaded":false,"larvae":[]},{"at":{"x":63.70867,"y":246.91588},"radius":37.31405,"depth":7603,"water":7493,"is_shaded":false,"larvae":[]},{"at":{"x":1035.2333,"y":1054.5837},"radius":37.091465,"depth":3816,"water":3706,"is_shaded":false,"larvae":[]},{"at":{"x":309.79895,"y":657.6495},"radius":36.87,"depth":6069,"water":5959,"is_shaded":false,"larvae":[]},{"at":{"x":1388.9277,"y":840.3656},"radius":36.64965,"depth":6710,"water":6600,"is_shaded":false,"larvae":[]},{"at":{"x":406.40707,"y":414.10803},"radius":36.430412,"depth":7057,"water":6947,"is_shaded":false,"larvae":[]},{"at":{"x":1194.2047,"y":967.80414},"radius":36.212296,"depth":6916,"water":6806,"is_shaded":false,"larvae":[]},{"at":{"x":1715.0345,"y":625.25354},"radius":35.99529,"depth":5181,"water":5071,"is_shaded":false,"larvae":[]},{"at":{"x":1568.9384,"y":220.8511},"radius":35.7794,"depth":7308,"water":7198,"is_shaded":false,"larvae":[]},{"at":{"x":478.03564,"y":501.5323},"radius":35.56463,"depth":5855,"water":5745,"is_shaded":false,"larvae":[]},{"at":{"x":1021.9586,"y":264.26175},"radius":35.35097,"depth":4153,"water":4043,"is_shaded":false,"larvae":[]},{"at":{"x":764.168,"y":947.871},"radius":35.138428,"depth":3936,"water":3826,"is_shaded":false,"larvae":[]},{"at":{"x":640.13104,"y":785.518},"radius":34.927006,"depth":4743,"water":4633,"is_shaded":false,"larvae":[]},{"at":{"x":1565.1171,"y":751.7051},"radius":34.716698,"depth":3822,"water":3712,"is_shaded":false,"larvae":[]},{"at":{"x":899.0159,"y":485.9174},"radius":34.5075,"depth":5237,"water":5127,"is_shaded":false,"larvae":[]},{"at":{"x":1273.53,"y":830.7715},"radius":34.299423,"depth":3442,"water":3332,"is_shaded":false,"larvae":[]},{"at":{"x":1753.4095,"y":403.62177},"radius":34.09246,"depth":4447,"water":4337,"is_shaded":false,"larvae":[]},{"at":{"x":611.4965,"y":562.8894},"radius":33.886612,"depth":4291,"water":4181,"is_shaded":false,"larvae":[]},{"at":{"x":568.8253,"y":668.081},"radius":33.681877,"depth":5146,"water":5036,"is_shaded":false,"larvae":[]},{"at":{"x":889.46387,"y":60.160942},"radius":33.478264,"depth":5116,"water":5006,"is_shaded":false,"larvae":[]},{"at":{"x":466.2453,"y":701.7683},"radius":33.275764,"depth":7414,"water":7304,"is_shaded":false,"larvae":[]},{"at":{"x":286.13776,"y":840.3498},"radius":33.07438,"depth":6916,"water":6806,"is_shaded":false,"larvae":[]},{"at":{"x":796.0083,"y":350.8611},"radius":32.87411,"depth":3544,"water":3434,"is_shaded":false,"larvae":[]},{"at":{"x":191.10814,"y":154.44705},"radius":32.674957,"depth":4108,"water":3998,"is_shaded":false,"larvae":[]},{"at":{"x":283.0599,"y":424.49966},"radius":32.47692,"depth":4337,"water":4227,"is_shaded":false,"larvae":[]},{"at":{"x":1461.0033,"y":728.1133},"radius":32.28,"depth":6642,"water":6532,"is_shaded":false,"larvae":[]},{"at":{"x":1383.4586,"y":213.13544},"radius":32.084194,"depth":4374,"water":4264,"is_shaded":false,"larvae":[]},{"at":{"x":259.74472,"y":1082.6514},"radius":31.889505,"depth":6495,"water":6385,"is_shaded":false,"larvae":[]},{"at":{"x":1147.7415,"y":228.42015},"radius":31.695929,"depth":3315,"water":3205,"is_shaded":false,"larvae":[]},{"at":{"x":304.7526,"y":112.446304},"radius":31.50347,"depth":3552,"water":3442,"is_shaded":false,"larvae":[]},{"at":{"x":319.7809,"y":976.4689},"radius":31.312128,"depth":5217,"water":5107,"is_shaded":false,"larvae":[]},{"at":{"x":374.72607,"y":728.2386},"radius":31.1219,"depth":4007,"water":3897,"is_shaded":false,"larvae":[]},{"at":{"x":1161.1537,"y":639.3594},"radius":30.932789,"depth":4743,"water":4633,"is_shaded":false,"larvae":[]},{"at":{"x":203.46988,"y":533.35156},"radius":30.744793,"depth":3993,"water":3883,"is_shaded":false,"larvae":[]},{"at":{"x":1648.0482,"y":151.14426},"radius":30.557915,"depth":5958,"water":5848,"is_shaded":false,"larvae":[]},{"at":{"x":97.56667,"y":1012.9232},"radius":30.37215,"depth":4187,"water":4077,"is_shaded":false,"larvae":[]},{"at":{"x":815.9961,"y":112.77073},"radius":30.1875,"depth":3484,"water":3374,"is_shaded":false,"larvae":[]},{"at":{"x":62.7452,"y":89.44989},"radius":30.003967,"depth":3235,"water":3125,"is_shaded":false,"larvae":[]},{"at":{"x":1526.8254,"y":942.4968},"radius":29.82155,"depth":6414,"water":6304,"is_shaded":false,"larvae":[]},{"at":{"x":1002.41516,"y":417.38266},"radius":29.64025,"depth":6873,"water":6763,"is_shaded":false,"larvae":[]},{"at":{"x":205.92403,"y":895.23883},"radius":29.460062,"depth":6149,"water":6039,"is_shaded":false,"larvae":[]},{"at":{"x":1116.7131,"y":516.4602},"radius":29.280993,"depth":4999,"water":4889,"is_shaded":false,"larvae":[]},{"at":{"x":1178.0018,"y":349.36456},"radius":29.103039,"depth":3793,"water":3683,"is_shaded":false,"larvae":[]},{"at":{"x":713.2676,"y":57.32776},"radius":28.926199,"depth":3037,"water":2927,"is_shaded":false,"larvae":[]},{"at":{"x":1708.6204,"y":490.7766},"radius":28.750477,"depth":6742,"water":6632,"is_shaded":false,"larvae":[]},{"at":{"x":68.28092,"y":753.9516},"radius":28.57587,"depth":3781,"water":3671,"is_shaded":false,"larvae":[]},{"at":{"x":606.7489,"y":1056.0021},"radius":28.402378,"depth":3202,"water":3092,"is_shaded":false,"larvae":[]},{"at":{"x":221.9055,"y":355.7909},"radius":28.23,"depth":4397,"water":4287,"is_shaded":false,"larvae":[]},{"at":{"x":1038.8717,"y":50.687363},"radius":28.058739,"depth":6696,"water":6586,"is_shaded":false,"larvae":[]},{"at":{"x":594.9433,"y":286.75342},"radius":27.888596,"depth":4053,"water":3943,"is_shaded":false,"larvae":[]},{"at":{"x":1651.3928,"y":818.5575},"radius":27.719566,"depth":4025,"water":3915,"is_shaded":false,"larvae":[]},{"at":{"x":1656.7976,"y":406.68555},"radius":27.551653,"depth":3648,"water":3538,"is_shaded":false,"larvae":[]},{"at":{"x":854.93774,"y":773.9273},"radius":27.384857,"depth":4665,"water":4555,"is_shaded":false,"larvae":[]},{"at":{"x":473.75876,"y":1037.3392},"radius":27.219173,"depth":6927,"water":6817,"is_shaded":false,"larvae":[]},{"at":{"x":1412.9299,"y":357.49075},"radius":27.054607,"depth":6894,"water":6784,"is_shaded":false,"larvae":[]},{"at":{"x":1256.6045,"y":480.95395},"radius":26.891155,"depth":5153,"water":5043,"is_shaded":false,"larvae":[]},{"at":{"x":938.5021,"y":984.0418},"radius":26.72882,"depth":6068,"water":5958,"is_shaded":false,"larvae":[]},{"at":{"x":409.40826,"y":833.05884},"radius":26.567602,"depth":5735,"water":5625,"is_shaded":false,"larvae":[]},{"at":{"x":430.48755,"y":910.1716},"radius":26.407497,"depth":4951,"water":4841,"is_shaded":false,"larvae":[]},{"at":{"x":1260.7028,"y":712.73193},"radius":26.248512,"depth":3119,"water":3009,"is_shaded":false,"larvae":[]},{"at":{"x":795.02856,"y":1078.4165},"radius":26.090641,"depth":5583,"water":5473,"is_shaded":false,"larvae":[]},{"at":{"x":1581.1011,"y":613.5145},"radius":25.933884,"depth":3455,"water":3345,"is_shaded":false,"larvae":[]},{"at":{"x":75.83352,"y":376.58832},"radius":25.778244,"depth":5461,"water":5351,"is_shaded":false,"larvae":[]},{"at":{"x":1460.1904,"y":543.8471},"radius":25.623718,"depth":4169,"water":4059,"is_shaded":false,"larvae":[]},{"at":{"x":54.96415,"y":615.96204},"radius":25.47031,"depth":5784,"water":5674,"is_shaded":false,"larvae":[]},{"at":{"x":768.80334,"y":845.0725},"radius":25.318016,"depth":6605,"water":6495,"is_shaded":false,"larvae":[]},{"at":{"x":1672.3075,"y":67.256485},"radius":25.16684,"depth":5693,"water":5583,"is_shaded":false,"larvae":[]},{"at":{"x":1291.1241,"y":999.5351},"radius":25.016777,"depth":5288,"water":5178,"is_shaded":false,"larvae":[]},{"at":{"x":1761.8373,"y":311.2516},"radius":24.867832,"depth":5779,"water":5669,"is_shaded":false,"larvae":[]},{"at":{"x":900.3818,"y":1071.2212},"radius":24.720001,"depth":3810,"water":3700,"is_shaded":false,"larvae":[]},{"at":{"x":1656.2045,"y":902.83704},"radius":24.573286,"depth":5024,"water":4914,"is_shaded":false,"larvae":[]},{"at":{"x":494.92062,"y":407.41656},"radius":24.427689,"depth":5900,"water":5790,"is_shaded":false,"larvae":[]},{"at":{"x":1339.2334,"y":755.8649},"radius":24.283203,"depth":6614,"water":6504,"is_shaded":false,"larvae":[]},{"at":{"x":520.0395,"y":199.36755},"radius":24.139835,"depth":2752,"water":2642,"is_shaded":false,"larvae":[]},{"at":{"x":1101.7697,"y":904.9103},"radius":23.997581,"depth":3979,"water":3869,"is_shaded":false,"larvae":[]},{"at":{"x":1283.9487,"y":591.5753},"radius":23.856445,"depth":3569,"water":3459,"is_shaded":false,"larvae":[]},{"at":{"x":517.2685,"y":774.6703},"radius":23.716425,"depth":2636,"water":2526,"is_shaded":false,"larvae":[]},{"at":{"x":1377.1453,"y":679.6186},"radius":23.577522,"depth":5887,"water":5777,"is_shaded":false,"larvae":[]},{"at":{"x":1299.4214,"y":378.01358},"radius":23.439732,"depth":6544,"water":6434,"is_shaded":false,"larvae":[]},{"at":{"x":1362.8688,"y":423.2021},"radius":23.303059,"depth":3007,"water":2897,"is_shaded":false,"larvae":[]},{"at":{"x":1723.9211,"y":840.28265},"radius":23.1675,"depth":6294,"water":6184,"is_shaded":false,"larvae":[]},{"at":{"x":383.29953,"y":1054.6283},"radius":23.033056,"depth":4216,"water":4106,"is_shaded":false,"larvae":[]},{"at":{"x":1788.1924,"y":188.20824},"radius":22.89973,"depth":3541,"water":3431,"is_shaded":false,"larvae":[]},{"at":{"x":680.4662,"y":204.757},"radius":22.767519,"depth":4585,"water":4475,"is_shaded":false,"larvae":[]},{"at":{"x":120.564896,"y":588.90955},"radius":22.636425,"depth":4867,"water":4757,"is_shaded":false,"larvae":[]},{"at":{"x":966.78436,"y":891.4273},"radius":22.506447,"depth":5157,"water":5047,"is_shaded":false,"larvae":[]},{"at":{"x":1327.6355,"y":923.51715},"radius":22.377583,"depth":3234,"water":3124,"is_shaded":false,"larvae":[]},{"at":{"x":1512.7512,"y":1018.14417},"radius":22.249834,"depth":4056,"water":3946,"is_shaded":false,"larvae":[]},{"at":{"x":55.7085,"y":1100.081},"radius":22.123201,"depth":2671,"water":2561,"is_shaded":false,"larvae":[]},{"at":{"x":115.40557,"y":662.9679},"radius":21.997684,"depth":2329,"water":2219,"is_shaded":false,"larvae":[]},{"at":{"x":1140.4525,"y":59.532383},"radius":21.873285,"depth":6329,"water":6219,"is_shaded":false,"larvae":[]},{"at":{"x":227.62,"y":717.22186},"radius":21.75,"depth":2736,"water":2626,"is_shaded":false,"larvae":[]},{"at":{"x":218.87032,"y":614.4413},"radius":21.62783,"depth":5406,"water":5296,"is_shaded":false,"larvae":[]},{"at":{"x":361.75204,"y":166.66129},"radius":21.506777,"depth":3295,"water":3185,"is_shaded":false,"larvae":[]},{"at":{"x":1409.7904,"y":1107.7933},"radius":21.386839,"depth":3490,"water":3380,"is_shaded":false,"larvae":[]},{"at":{"x":1084.2418,"y":412.4531},"radius":21.268017,"depth":3955,"water":3845,"is_shaded":false,"larvae":[]},{"at":{"x":847.4978,"y":982.5204},"radius":21.15031,"depth":2374,"water":2264,"is_shaded":false,"larvae":[]},{"at":{"x":1773.3665,"y":530.98553},"radius":21.03372,"depth":5855,"water":5745,"is_shaded":false,"larvae":[]},{"at":{"x":1304.4261,"y":261.63132},"radius":20.918243,"depth":5318,"water":5208,"is_shaded":false,"larvae":[]},{"at":{"x":156.62906,"y":1092.1217},"radius":20.803883,"depth":5418,"water":5308,"is_shaded":false,"larvae":[]},{"at":{"x":694.3256,"y":269.2879},"radius":20.69064,"depth":2344,"water":2234,"is_shaded":false,"larvae":[]},{"at":{"x":1673.9646,"y":230.16745},"radius":20.578512,"depth":3260,"water":3150,"is_shaded":false,"larvae":[]},{"at":{"x":1437.1041,"y":921.3648},"radius":20.467499,"depth":3340,"water":3230,"is_shaded":false,"larvae":[]},{"at":{"x":1739.8583,"y":30.957682},"radius":20.357603,"depth":3895,"water":3785,"is_shaded":false,"larvae":[]},{"at":{"x":1216.7648,"y":285.10153},"radius":20.248821,"depth":5491,"water":5381,"is_shaded":false,"larvae":[]},{"at":{"x":1709.4938,"y":980.9137},"radius":20.141157,"depth":5961,"water":5851,"is_shaded":false,"larvae":[]},{"at":{"x":1066.9877,"y":845.9831},"radius":20.034607,"depth":4208,"water":4098,"is_shaded":false,"larvae":[]},{"at":{"x":856.6448,"y":278.7329},"radius":19.929174,"depth":4183,"water":4073,"is_shaded":false,"larvae":[]},{"at":{"x":1561.6912,"y":48.06406},"radius":19.824856,"depth":4302,"water":4192,"is_shaded":false,"larvae":[]},{"at":{"x":232.50009,"y":64.220955},"radius":19.721653,"depth":3205,"water":3095,"is_shaded":false,"larvae":[]},{"at":{"x":592.0234,"y":141.70721},"radius":19.619566,"depth":5272,"water":5162,"is_shaded":false,"larvae":[]},{"at":{"x":1802.589,"y":915.7416},"radius":19.518597,"depth":2493,"water":2383,"is_shaded":false,"larvae":[]},{"at":{"x":1796.8064,"y":1053.8468},"radius":19.41874,"depth":2165,"water":2055,"is_shaded":false,"larvae":[]},{"at":{"x":887.46204,"y":136.86353},"radius":19.32,"depth":4965,"water":4855,"is_shaded":false,"larvae":[]},{"at":{"x":625.2151,"y":904.99414},"radius":19.222376,"depth":2348,"water":2238,"is_shaded":false,"larvae":[]},{"at":{"x":820.5508,"y":484.098},"radius":19.125868,"depth":2986,"water":2876,"is_shaded":false,"larvae":[]},{"at":{"x":900.0965,"y":870.748},"radius":19.030476,"depth":2592,"water":2482,"is_shaded":false,"larvae":[]},{"at":{"x":645.71564,"y":111.616425},"radius":18.9362,"depth":5165,"water":5055,"is_shaded":false,"larvae":[]},{"at":{"x":73.01461,"y":861.6807},"radius":18.843037,"depth":2160,"water":2050,"is_shaded":false,"larvae":[]},{"at":{"x":1101.3098,"y":308.62122},"radius":18.750992,"depth":2352,"water":2242,"is_shaded":false,"larvae":[]},{"at":{"x":754.30927,"y":203.87236},"radius":18.660063,"depth":5563,"water":5453,"is_shaded":false,"larvae":[]},{"at":{"x":1725.715,"y":914.9958},"radius":18.570248,"depth":4861,"water":4751,"is_shaded":false,"larvae":[]},{"at":{"x":1239.9224,"y":34.85071},"radius":18.48155,"depth":4729,"water":4619,"is_shaded":false,"larvae":[]},{"at":{"x":853.0562,"y":910.87396},"radius":18.393967,"depth":4238,"water":4128,"is_shaded":false,"larvae":[]},{"at":{"x":1499.699,"y":624.9683},"radius":18.3075,"depth":2990,"water":2880,"is_shaded":false,"larvae":[]},{"at":{"x":814.7217,"y":228.56985},"radius":18.222149,"depth":2890,"water":2780,"is_shaded":false,"larvae":[]},{"at":{"x":1721.2563,"y":706.505},"radius":18.137913,"depth":5032,"water":4922,"is_shaded":false,"larvae":[]},{"at":{"x":737.1187,"y":142.9117},"radius":18.054792,"depth":2913,"water":2803,"is_shaded":false,"larvae":[]},{"at":{"x":107.017265,"y":319.088},"radius":17.97279,"depth":3097,"water":2987,"is_shaded":false,"larvae":[]},{"at":{"x":1760.6205,"y":771.9208},"radius":17.891901,"depth":5166,"water":5056,"is_shaded":false,"larvae":[]},{"at":{"x":658.56366,"y":957.8491},"radius":17.812128,"depth":4627,"water":4517,"is_shaded":false,"larvae":[]},{"at":{"x":1464.403,"y":294.83984},"radius":17.73347,"depth":4396,"water":4286,"is_shaded":false,"larvae":[]},{"at":{"x":1321.6797,"y":108.11917},"radius":17.65593,"depth":4795,"water":4685,"is_shaded":false,"larvae":[]},{"at":{"x":690.0871,"y":1073.4689},"radius":17.579504,"depth":3876,"water":3766,"is_shaded":false,"larvae":[]},{"at":{"x":961.7369,"y":534.67346},"radius":17.504194,"depth":2421,"water":2311,"is_shaded":false,"larvae":[]},{"at":{"x":1795.941,"y":256.27142},"radius":17.43,"depth":3703,"water":3593,"is_shaded":false,"larvae":[]},{"at":{"x":1109.8871,"y":970.907},"radius":17.356922,"depth":4194,"water":4084,"is_shaded":false,"larvae":[]},{"at":{"x":282.85757,"y":183.554},"radius":17.28496,"depth":5036,"water":4926,"is_shaded":false,"larvae":[]},{"at":{"x":184.01726,"y":268.8109},"radius":17.214111,"depth":2199,"water":2089,"is_shaded":false,"larvae":[]},{"at":{"x":70.08843,"y":550.05133},"radius":17.14438,"depth":2450,"water":2340,"is_shaded":false,"larvae":[]},{"at":{"x":1168.2833,"y":143.07489},"radius":17.075764,"depth":5168,"water":5058,"is_shaded":false,"larvae":[]},{"at":{"x":980.9137,"y":1119.705},"radius":17.008265,"depth":2144,"water":2034,"is_shaded":false,"larvae":[]},{"at":{"x":419.7357,"y":87.19516},"radius":16.94188,"depth":2155,"water":2045,"is_shaded":false,"larvae":[]},{"at":{"x":946.8619,"y":618.49854},"radius":16.876612,"depth":5838,"water":5728,"is_shaded":false,"larvae":[]},{"at":{"x":1203.4473,"y":888.11273},"radius":16.812458,"depth":4732,"water":4622,"is_shaded":false,"larvae":[]},{"at":{"x":1521.9895,"y":816.36774},"radius":16.749422,"depth":5594,"water":5484,"is_shaded":false,"larvae":[]},{"at":{"x":1183.9846,"y":529.51917},"radius":16.6875,"depth":4462,"water":4352,"is_shaded":false,"larvae":[]},{"at":{"x":1578.2313,"y":498.3521},"radius":16.626694,"depth":4448,"water":4338,"is_shaded":false,"larvae":[]},{"at":{"x":1639.2382,"y":973.82367},"radius":16.567005,"depth":4994,"water":4884,"is_shaded":false,"larvae":[]},{"at":{"x":1786.3081,"y":676.06213},"radius":16.50843,"depth":2155,"water":2045,"is_shaded":false,"larvae":[]},{"at":{"x":692.7739,"y":571.7302},"radius":16.450972,"depth":3975,"water":3865,"is_shaded":false,"larvae":[]},{"at":{"x":1553.4889,"y":396.72357},"radius":16.394629,"depth":5670,"water":5560,"is_shaded":false,"larvae":[]},{"at":{"x":1002.3481,"y":824.9034},"radius":16.339401,"depth":3017,"water":2907,"is_shaded":false,"larvae":[]},{"at":{"x":749.6805,"y":420.60977},"radius":16.28529,"depth":5999,"water":5889,"is_shaded":false,"larvae":[]},{"at":{"x":883.09674,"y":379.51498},"radius":16.232292,"depth":5669,"water":5559,"is_shaded":false,"larvae":[]},{"at":{"x":535.07117,"y":1119.6552},"radius":16.180412,"depth":3366,"water":3256,"is_shaded":false,"larvae":[]},{"at":{"x":137.3346,"y":880.1589},"radius":16.129648,"depth":3848,"water":3738,"is_shaded":false,"larvae":[]},{"at":{"x":1612.5948,"y":340.18304},"radius":16.08,"depth":2583,"water":2473,"is_shaded":false,"larvae":[]},{"at":{"x":1811.445,"y":725.6634},"radius":16.031467,"depth":2371,"water":2261,"is_shaded":false,"larvae":[]},{"at":{"x":1625.3851,"y":523.1703},"radius":15.98405,"depth":2770,"water":2660,"is_shaded":false,"larvae":[]},{"at":{"x":339.90506,"y":511.47067},"radius":15.937748,"depth":1972,"water":1862,"is_shaded":false,"larvae":[]},{"at":{"x":671.38727,"y":480.4169},"radius":15.892562,"depth":5802,"water":5692,"is_shaded":false,"larvae":[]},{"at":{"x":1345.9963,"y":1112.2684},"radius":15.848492,"depth":3624,"water":3514,"is_shaded":false,"larvae":[]},{"at":{"x":413.87775,"y":988.86237},"radius":15.805537,"depth":5943,"water":5833,"is_shaded":false,"larvae":[]},{"at":{"x":137.13466,"y":28.864649},"radius":15.763699,"depth":2654,"water":2544,"is_shaded":false,"larvae":[]},{"at":{"x":986.03735,"y":342.30157},"radius":15.722976,"depth":4489,"water":4379,"is_shaded":false,"larvae":[]},{"at":{"x":421.25192,"y":1120.39},"radius":15.683368,"depth":1791,"water":1681,"is_shaded":false,"larvae":[]},{"at":{"x":939.57587,"y":256.58536},"radius":15.644876,"depth":2644,"water":2534,"is_shaded":false,"larvae":[]},{"at":{"x":1564.4613,"y":881.4154},"radius":15.6075,"depth":4312,"water":4202,"is_shaded":false,"larvae":[]},{"at":{"x":164.63034,"y":955.18256},"radius":15.571239,"depth":2745,"water":2635,"is_shaded":false,"larvae":[]},{"at":{"x":1448.0232,"y":59.067234},"radius":15.536095,"depth":5568,"water":5458,"is_shaded":false,"larvae":[]},{"at":{"x":1075.6675,"y":196.65425},"radius":15.502066,"depth":1956,"water":1846,"is_shaded":false,"larvae":[]},{"at":{"x":725.1573,"y":522.40283},"radius":15.469152,"depth":4473,"water":4363,"is_shaded":false,"larvae":[]},{"at":{"x":921.60583,"y":196.47926},"radius":15.437355,"depth":5870,"water":5760,"is_shaded":false,"larvae":[]},{"at":{"x":1383.4451,"y":940.18304},"radius":15.406673,"depth":1984,"water":1874,"is_shaded":false,"larvae":[]},{"at":{"x":913.2039,"y":324.7997},"radius":15.377108,"depth":4577,"water":4467,"is_shaded":false,"larvae":[]},{"at":{"x":362.8513,"y":1124.7394},"radius":15.348657,"depth":2567,"water":2457,"is_shaded":false,"larvae":[]},{"at":{"x":805.7766,"y":45.01921},"radius":15.321322,"depth":4923,"water":4813,"is_shaded":false,"larvae":[]},{"at":{"x":437.31906,"y":166.82442},"radius":15.295103,"depth":4072,"water":3962,"is_shaded":false,"larvae":[]},{"at":{"x":1677.1248,"y":742.2544},"radius":15.27,"depth":4775,"water":4665,"is_shaded":false,"larvae":[]},{"at":{"x":876.91766,"y":659.1862},"radius":15.246013,"depth":3242,"water":3132,"is_shaded":false,"larvae":[]},{"at":{"x":825.08655,"y":694.2433},"radius":15.223141,"depth":5860,"water":5750,"is_shaded":false,"larvae":[]},{"at":{"x":112.25896,"y":944.37164},"radius":15.201385,"depth":3622,"water":3512,"is_shaded":false,"larvae":[]},{"at":{"x":1595.9775,"y":943.5371},"radius":15.180744,"depth":5635,"water":5525,"is_shaded":false,"larvae":[]},{"at":{"x":604.1365,"y":490.37003},"radius":15.161219,"depth":4791,"water":4681,"is_shaded":false,"larvae":[]},{"at":{"x":1401.9595,"y":281.87943},"radius":15.14281,"depth":2525,"water":2415,"is_shaded":false,"larvae":[]},{"at":{"x":1735.039,"y":225.40067},"radius":15.125517,"depth":4137,"water":4027,"is_shaded":false,"larvae":[]},{"at":{"x":1478.3414,"y":1124.6266},"radius":15.109339,"depth":3444,"water":3334,"is_shaded":false,"larvae":[]},{"at":{"x":1360.7034,"y":69.03009},"radius":15.094276,"depth":4674,"water":4564,"is_shaded":false,"larvae":[]},{"at":{"x":577.3684,"y":828.70435},"radius":15.080331,"depth":2407,"water":2297,"is_shaded":false,"larvae":[]},{"at":{"x":1688.4939,"y":290.80005},"radius":15.0675,"depth":4436,"water":4326,"is_shaded":false,"larvae":[]},{"at":{"x":801.657,"y":432.0818},"radius":15.055785,"depth":3687,"water":3577,"is_shaded":false,"larvae":[]},{"at":{"x":1043.5223,"y":970.1756},"radius":15.045186,"depth":2504,"water":2394,"is_shaded":false,"larvae":[]},{"at":{"x":1767.1581,"y":109.64602},"radius":15.035703,"depth":4569,"water":4459,"is_shaded":false,"larvae":[]},{"at":{"x":348.76648,"y":46.20429},"radius":15.027335,"depth":4981,"water":4871,"is_shaded":false,"larvae":[]},{"at":{"x":1036.9293,"y":919.7552},"radius":15.020082,"depth":2806,"water":2696,"is_shaded":false,"larvae":[]},{"at":{"x":1296.7615,"y":1072.6212},"radius":15.013947,"depth":2470,"water":2360,"is_shaded":false,"larvae":[]},{"at":{"x":1814.1672,"y":571.1076},"radius":15.008925,"depth":4126,"water":4016,"is_shaded":false,"larvae":[]},{"at":{"x":1212.8344,"y":416.95987},"radius":15.005021,"depth":4408,"water":4298,"is_shaded":false,"larvae":[]},{"at":{"x":407.17697,"y":233.49875},"radius":15.002232,"depth":2903,"water":2793,"is_shaded":false,"larvae":[]},{"at":{"x":1523.8293,"y":324.60577},"radius":15.000558,"depth":5170,"water":5060,"is_shaded":false,"larvae":[]}],"nursery":{"ledger":{"mothers":[[0,{"name":"Alba","family":"wary","carried":63,"eggs":{"unlaid":0,"developing":63,"eaten":0,"dried":0,"starved":0,"grown":0},"finds":[{"puddle":154,"larvae":0,"tadpoles":0,"room":30,"dry_risk":10},{"puddle":205,"larvae":0,"tadpoles":0,"room":22,"dry_risk":6},{"puddle":87,"larvae":0,"tadpoles":0,"room":61,"dry_risk":0}],"nests":[{"puddle":87,"laid":63,"developing":63,"grown":0}]}],[1,{"name":"Bruma","family":"wary","carried":57,"eggs":{"unlaid":57,"developing":0,"eaten":0,"dried":0,"starved":0,"grown":0},"finds":[],"nests":[]}],[2,{"name":"Cala","family":"wary","carried":55,"eggs":{"unlaid":55,"developing":0,"eaten":0,"dried":0,"starved":0,"grown":0},"finds":[],"nests":[]}],[3,{"name":"Dalia","family":"wary","carried":61,"eggs":{"unlaid":61,"developing":0,"eaten":0,"dried":0,"starved":0,"grown":0},"finds":[],"nests":[]}],[4,{"name":"Elma","family":"wary","carried":48,"eggs":{"unlaid":48,"developing":0,"eaten":0,"dried":0,"starved":0,"grown":0},"finds":[{"puddle":114,"larvae":0,"tadpoles":0,"room":44,"dry_risk":10},{"puddle":60,"larvae":0,"tadpoles":0,"room":84,"dry_risk":0}],"nests":[]}],[5,{"name":"Flora","family":"wary","carried":51,"eggs":{"unlaid":51,"developing":0,"eaten":0,"dried":0,"starved":0,"grown":0},"finds":[],"nests":[]}],[6,{"name":"Gala","family":"wary","carried":54,"eggs":{"unlaid":54,"developing":0,"eaten":0,"dried":0,"starved":0,"grown":0},"finds":[],"nests":[]}],[7,{"name":"Hiedra","family":"wary","carried":62,"eggs":{"unlaid":62,"developing":0,"eaten":0,"dried":0,"starved":0,"grown":0},"finds":[],"nests":[]}],[8,{"name":"Iris","family":"wary","carried":45,"eggs":{"unlaid":45,"developing":0,"eaten":0,"dried":0,"starved":0,"grown":0},"finds":[],"nests":[]}],[9,{"name":"Jara","family":"wary","carried":52,"eggs":{"unlaid":52,"developing":0,"eaten":0,"dried":0,"starved":0,"grown":0},"finds":[{"puddle":23,"larvae":0,"tadpoles":0,"room":133,"dry_risk":0}],"nests":[]}],[10,{"name":"Kira","family":"wary","carried":52,"eggs":{"unlaid":52,"developing":0,"eaten":0,"dried":0,"starved":0,"grown":0},"finds":[{"puddle":48,"larvae":0,"tadpoles":0,"room":98,"dry_risk":16},{"puddle":213,"larvae":0,"tadpoles":0,"room":22,"dry_risk":0}],"nests":[]}],[11,{"name":"Luna","family":"wary","carried":46,"eggs":{"unlaid":46,"developing":0,"eaten":0,"dried":0,"starved":0,"grown":0},"finds":[],"nests":[]}],[60,{"name":"Malva","family":"loner","carried":63,"eggs":{"unlaid":63,"developing":0,"eaten":0,"dried":0,"starved":0,"grown":0},"finds":[{"puddle":190,"larvae":0,"tadpoles":0,"room":23,"dry_risk":88},{"puddle":47,"larvae":0,"tadpoles":0,"room":98,"dry_risk":23}],"nests":[]}],[61,{"name":"Nube","family":"loner","carried":55,"eggs":{"unlaid":55,"developing":0,"eaten":0,"dried":0,"starved":0,"grown":0},"finds":[],"nests":[]}],[62,{"name":"Oliva","family":"loner","carried":65,"eggs":{"unlaid":65,"developing":0,"eaten":0,"dried":0,"starved":0,"grown":0},"finds":[{"puddle":64,"larvae":0,"tadpoles":0,"room":80,"dry_risk":10},{"puddle":108,"larvae":0,"tadpoles":0,"room":47,"dry_risk":71}],"nests":[]}],[63,{"name":"Perla","family":"loner","carried":47,"eggs":{"unlaid":47,"developing":0,"eaten":0,"dried":0,"starved":0,"grown":0},"finds":[],"nests":[]}],[64,{"name":"Quina","family":"loner","carried":53,"eggs":{"unlaid":53,"developing":0,"eaten":0,"dried":0,"starved":0,"grown":0},"finds":[],"nests":[]}],[65,{"name":"Rosa","family":"loner","carried":52,"eggs":{"unlaid":52,"developing":0,"eaten":0,"dried":0,"starved":0,"grown":0},"finds":[],"nests":[]}],[66,{"name":"Selva","family":"loner","carried":60,"eggs":{"unlaid":60,"developing":0,"eaten":0,"dried":0,"starved":0,"grown":0},"finds":[{"puddle":27,"larvae":0,"tadpoles":0,"room":127,"dry_risk":0},{"puddle":219,"larvae":0,"tadpoles":0,"room":22,"dry_risk":0}],"nests":[]}],[67,{"name":"Tila","family":"loner","carried":63,"eggs":{"unlaid":0,"developing":63,"eaten":0,"dried":0,"starved":0,"grown":0},"finds":[{"puddle":95,"larvae":0,"tadpoles":0,"room":55,"dry_risk":30},{"puddle":208,"larvae":0,"tadpoles":0,"room":22,"dry_risk":57},{"puddle":31,"larvae":0,"tadpoles":0,"room":120,"dry_risk":0}],"nests":[{"puddle":31,"laid":63,"developing":63,"grown":0}]}],[68,{"name":"Uva","family":"loner","carried":53,"eggs":{"unlaid":53,"developing":0,"eaten":0,"dried":0,"starved":0,"grown":0},"finds":[{"puddle":57,"larvae":0,"tadpoles":0,"room":88,"dry_risk":0},{"puddle":121,"larvae":0,"tadpoles":0,"room":41,"dry_risk":20}],"nests":[]}],[69,{"name":"Vega","family":"loner","carried":47,"eggs":{"unlaid":47,"developing":0,"eaten":0,"dried":0,"starved":0,"grown":0},"finds":[],"nests":[]}],[70,{"name":"Willa","family":"loner","carried":52,"eggs":{"unlaid":52,"developing":0,"eaten":0,"dried":0,"starved":0,"grown":0},"finds":[{"puddle":80,"larvae":0,"tadpoles":0,"room":66,"dry_risk":20}],"nests":[]}],[71,{"name":"Xana","family":"loner","carried":60,"eggs":{"unlaid":0,"developing":60,"eaten":0,"dried":0,"starved":0,"grown":0},"finds":[{"puddle":200,"larvae":0,"tadpoles":0,"room":23,"dry_risk":0},{"puddle":199,"larvae":0,"tadpoles":0,"room":22,"dry_risk":20},{"puddle":2,"larvae":0,"tadpoles":0,"room":171,"dry_risk":0}],"nests":[{"puddle":2,"laid":60,"developing":60,"grown":0}]}],[120,{"name":"Yuca","family":"prudent","carried":59,"eggs":{"unlaid":59,"developing":0,"eaten":0,"dried":0,"starved":0,"grown":0},"finds":[],"nests":[]}],[121,{"name":"Zarza","family":"prudent","carried":52,"eggs":{"unlaid":52,"developing":0,"eaten":0,"dried":0,"starved":0,"grown":0},"finds":[],"nests":[]}],[122,{"name":"Brisa","family":"prudent","carried":54,"eggs":{"unlaid":54,"developing":0,"eaten":0,"dried":0,"starved":0,"grown":0},"finds":[],"nests":[]}],[123,{"name":"Ceiba","family":"prudent","carried":61,"eggs":{"unlaid":61,"developing":0,"eaten":0,"dried":0,"starved":0,"grown":0},"finds":[{"puddle":46,"larvae":0,"tadpoles":0,"room":101,"dry_risk":0},{"puddle":188,"larvae":0,"tadpoles":0,"room":23,"dry_risk":33}],"nests":[]}],[124,{"name":"Duna","family":"prudent","carried":64,"eggs":{"unlaid":64,"developing":0,"eaten":0,"dried":0,"starved":0,"grown":0},"finds":[],"nests":[]}],[125,{"name":"Gota","family":"prudent","carried":46,"eggs":{"unlaid":46,"developing":0,"eaten":0,"dried":0,"starved":0,"grown":0},"finds":[{"puddle":175,"larvae":0,"tadpoles":0,"room":25,"dry_risk":10},{"puddle":137,"larvae":0,"tadpoles":0,"room":34,"dry_risk":84}],"nests":[]}],[126,{"name":"Lima","family":"prudent","carried":45,"eggs":{"unlaid":45,"developing":0,"eaten":0,"dried":0,"starved":0,"grown":0},"finds":[],"nests":[]}],[127,{"name":"Menta","family":"prudent","carried":59,"eggs":{"unlaid":59,"developing":0,"eaten":0,"dried":0,"starved":0,"grown":0},"finds":[{"puddle":43,"larvae":0,"tadpoles":0,"room":103,"dry_risk":6}],"nests":[]}],[128,{"name":"Nuez","family":"prudent","carried":64,"eggs":{"unlaid":64,"developing":0,"eaten":0,"dried":0,"starved":0,"grown":0},"finds":[],"nests":[]}],[129,{"name":"Ola","family":"prudent","carried":58,"eggs":{"unlaid":58,"developing":0,"eaten":0,"dried":0,"starved":0,"grown":0},"finds":[],"nests":[]}],[130,{"name":"Palma","family":"prudent","carried":49,"eggs":{"unlaid":49,"developing":0,"eaten":0,"dried":0,"starved":0,"grown":0},"finds":[{"puddle":96,"larvae":0,"tadpoles":0,"room":55,"dry_risk":0}],"nests":[]}],[131,{"name":"Ruda","family":"prudent","carried":54,"eggs":{"unlaid":54,"developing":0,"eaten":0,"dried":0,"starved":0,"grown":0},"finds":[],"nests":[]}],[180,{"name":"Sol","family":"hedger","carried":49,"eggs":{"unlaid":49,"developing":0,"eaten":0,"dried":0,"starved":0,"grown":0},"finds":[{"puddle":130,"larvae":0,"tadpoles":0,"room":37,"dry_risk":50}],"nests":[]}],[181,{"name":"Abril","family":"hedger","carried":64,"eggs":{"unlaid":24,"developing":40,"eaten":0,"dried":0,"starved":0,"grown":0},"finds":[{"puddle":4,"larvae":0,"tadpoles":0,"room":167,"dry_risk":0},{"puddle":200,"larvae":0,"tadpoles":0,"room":22,"dry_risk":0}],"nests":[{"puddle":4,"laid":20,"developing":20,"grown":0},{"puddle":200,"laid":20,"developing":20,"grown":0}]}],[182,{"name":"Laia","family":"hedger","carried":57,"eggs":{"unlaid":57,"developing":0,"eaten":0,"dried":0,"starved":0,"grown":0},"finds":[],"nests":[]}],[183,{"name":"Mabel","family":"hedger","carried":61,"eggs":{"unlaid":61,"developing":0,"eaten":0,"dried":0,"starved":0,"grown":0},"finds":[],"nests":[]}],[184,{"name":"Bea","family":"hedger","carried":56,"eggs":{"unlaid":56,"developing":0,"eaten":0,"dried":0,"starved":0,"grown":0},"finds":[],"nests":[]}],[185,{"name":"Carla","family":"hedger","carried":52,"eggs":{"unlaid":52,"developing":0,"eaten":0,"dried":0,"starved":0,"grown":0},"finds":[],"nests":[]}],[186,{"name":"Rama","family":"hedger","carried":62,"eggs":{"unlaid":62,"developing":0,"eaten":0,"dried":0,"starved":0,"grown":0},"finds":[],"nests":[]}],[187,{"name":"Eda","family":"hedger","carried":49,"eggs":{"unlaid":49,"developing":0,"eaten":0,"dried":0,"starved":0,"grown":0},"finds":[],"nests":[]}],[188,{"name":"Nadia","family":"hedger","carried":64,"eggs":{"unlaid":64,"developing":0,"eaten":0,"dried":0,"starved":0,"grown":0},"finds":[],"nests":[]}],[189,{"name":"Pansy","family":"hedger","carried":52,"eggs":{"unlaid":52,"developing":0,"eaten":0,"dried":0,"starved":0,"grown":0},"finds":[],"nests":[]}],[190,{"name":"Sabia","family":"hedger","carried":52,"eggs":{"unlaid":12,"developing":40,"eaten":0,"dried":0,"starved":0,"grown":0},"finds":[{"puddle":0,"larvae":0,"tadpoles":0,"room":175,"dry_risk":0},{"puddle":72,"larvae":0,"tadpoles":0,"room":73,"dry_risk":0}],"nests":[{"puddle":0,"laid":20,"developing":20,"grown":0},{"puddle":72,"laid":20,"developing":20,"grown":0}]}],[191,{"name":"Daisy","family":"hedger","carried":46,"eggs":{"unlaid":46,"developing":0,"eaten":0,"dried":0,"starved":0,"grown":0},"finds":[],"nests":[]}],[240,{"name":"Hada","family":"hasty","carried":58,"eggs":{"unlaid":0,"developing":58,"eaten":0,"dried":0,"starved":0,"grown":0},"finds":[{"puddle":203,"larvae":0,"tadpoles":0,"room":22,"dry_risk":0}],"nests":[{"puddle":203,"laid":58,"developing":58,"grown":0}]}],[241,{"name":"Ida","family":"hasty","carried":77,"eggs":{"unlaid":77,"developing":0,"eaten":0,"dried":0,"starved":0,"grown":0},"finds":[],"nests":[]}],[242,{"name":"Talia","family":"hasty","carried":77,"eggs":{"unlaid":77,"developing":0,"eaten":0,"dried":0,"starved":0,"grown":0},"finds":[],"nests":[]}],[243,{"name":"Faye","family":"hasty","carried":74,"eggs":{"unlaid":0,"developing":74,"eaten":0,"dried":0,"starved":0,"grown":0},"finds":[{"puddle":138,"larvae":0,"tadpoles":0,"room":34,"dry_risk":64}],"nests":[{"puddle":138,"laid":74,"developing":74,"grown":0}]}],[244,{"name":"Gaia","family":"hasty","carried":71,"eggs":{"unlaid":71,"developing":0,"eaten":0,"dried":0,"starved":0,"grown":0},"finds":[],"nests":[]}],[245,{"name":"Jade","family":"hasty","carried":69,"eggs":{"unlaid":69,"developing":0,"eaten":0,"dried":0,"starved":0,"grown":0},"finds":[],"nests":[]}],[246,{"name":"Kaia","family":"hasty","carried":58,"eggs":{"unlaid":0,"developing":58,"eaten":0,"dried":0,"starved":0,"grown":0},"finds":[{"puddle":77,"larvae":0,"tadpoles":0,"room":68,"dry_risk":0}],"nests":[{"puddle":77,"laid":58,"developing":58,"grown":0}]}],[247,{"name":"Oda","family":"hasty","carried":64,"eggs":{"unlaid":64,"developing":0,"eaten":0,"dried":0,"starved":0,"grown":0},"finds":[],"nests":[]}],[248,{"name":"Zara","family":"hasty","carried":64,"eggs":{"unlaid":64,"developing":0,"eaten":0,"dried":0,"starved":0,"grown":0},"finds":[],"nests":[]}],[249,{"name":"Vera","family":"hasty","carried":60,"eggs":{"unlaid":60,"developing":0,"eaten":0,"dried":0,"starved":0,"grown":0},"finds":[],"nests":[]}],[250,{"name":"Yara","family":"hasty","carried":66,"eggs":{"unlaid":0,"developing":66,"eaten":0,"dried":0,"starved":0,"grown":0},"finds":[{"puddle":149,"larvae":0,"tadpoles":0,"room":31,"dry_risk":0}],"nests":[{"puddle":149,"laid":66,"developing":66,"grown":0}]}],[251,{"name":"Ada","family":"hasty","carried":78,"eggs":{"unlaid":13,"developing":65,"eaten":0,"dried":0,"starved":0,"grown":0},"finds":[{"puddle":172,"larvae":0,"tadpoles":0,"room":26,"dry_risk":0}],"nests":[{"puddle":172,"laid":65,"developing":65,"grown":0}]}]],"carried":3461,"survivors":[],"retired":[{"unlaid":0,"developing":0,"eaten":0,"dried":0,"starved":0,"grown":0},{"unlaid":0,"developing":0,"eaten":0,"dried":0,"starved":0,"grown":0},{"unlaid":0,"developing":0,"eaten":0,"dried":0,"starved":0,"grown":0},{"unlaid":0,"developing":0,"eaten":0,"dried":0,"starved":0,"grown":0},{"unlaid":0,"developing":0,"eaten":0,"dried":0,"starved":0,"grown":0}],"next_id":252,"nights":[[1,{"carried":3461,"retired":{"unlaid":0,"developing":0,"eaten":0,"dried":0,"starved":0,"grown":0}}]]},"broods":[{"mother":181,"nest":0,"puddle":4,"side":{"x":0.9286678,"y":-0.3709126},"laid_at":34,"growth":200},{"mother":190,"nest":0,"puddle":0,"side":{"x":-0.14796354,"y":0.9889928},"laid_at":41,"growth":200},{"mother":240,"nest":0,"puddle":203,"side":{"x":-0.91659665,"y":-0.3998133},"laid_at":47,"growth":200},{"mother":243,"nest":0,"puddle":138,"side":{"x":0.022436725,"y":0.9997483},"laid_at":49,"growth":200},{"mother":250,"nest":0,"puddle":149,"side":{"x":0.69001985,"y":-0.72379035},"laid_at":73,"growth":100},{"mother":246,"nest":0,"puddle":77,"side":{"x":-0.8693323,"y":0.4942281},"laid_at":87,"growth":0},{"mother":67,"nest":0,"puddle":31,"side":{"x":-0.94289017,"y":0.33310363},"laid_at":88,"growth":0},{"mother":71,"nest":0,"puddle":2,"side":{"x":-0.90736353,"y":-0.42034683},"laid_at":89,"growth":0},{"mother":251,"nest":0,"puddle":172,"side":{"x":-0.27704266,"y":0.9608576},"laid_at":91,"growth":0},{"mother":181,"nest":1,"puddle":200,"side":{"x":-0.9847346,"y":-0.17406271},"laid_at":99,"growth":0},{"mother":0,"nest":0,"puddle":87,"side":{"x":-0.15019318,"y":-0.98865664},"laid_at":100,"growth":0},{"mother":190,"nest":1,"puddle":72,"side":{"x":0.5204603,"y":-0.8538859},"laid_at":106,"growth":0}],"passings":[]},"frogs":[{"id":0,"wakes":26,"errand":{"whipping":[87,63]},"from":{"x":1757.3654,"y":281.81485},"to":{"x":1757.3654,"y":281.81485},"facing":{"x":0.15019318,"y":0.98865664},"began":100,"ends":132},{"id":1,"wakes":192,"errand":"hiding","from":{"x":1296.7579,"y":688.9352},"to":{"x":1296.7579,"y":688.9352},"facing":{"x":-0.7519169,"y":0.6592579},"began":0,"ends":192},{"id":2,"wakes":175,"errand":"hiding","from":{"x":499.76727,"y":1069.5902},"to":{"x":499.76727,"y":1069.5902},"facing":{"x":-0.96790475,"y":-0.25131732},"began":0,"ends":175},{"id":3,"wakes":126,"errand":"hiding","from":{"x":1553.2618,"y":78.5326},"to":{"x":1553.2618,"y":78.5326},"facing":{"x":0.25294822,"y":0.9674798},"began":0,"ends":126},{"id":4,"wakes":49,"errand":{"seeking":165},"from":{"x":1099.6205,"y":486.9015},"to":{"x":1164.7329,"y":519.7939},"facing":{"x":0.8925763,"y":0.4508966},"began":105,"ends":120},{"id":5,"wakes":133,"errand":"hiding","from":{"x":177.47388,"y":813.0928},"to":{"x":177.47388,"y":813.0928},"facing":{"x":0.026105009,"y":0.9996592},"began":0,"ends":133},{"id":6,"wakes":196,"errand":"hiding","from":{"x":1284.2529,"y":781.4865},"to":{"x":1284.2529,"y":781.4865},"facing":{"x":-0.79093206,"y":0.61190397},"began":0,"ends":196},{"id":7,"wakes":138,"errand":"hiding","from":{"x":0.65935135,"y":249.35294},"to":{"x":0.65935135,"y":249.35294},"facing":{"x":0.7903898,"y":0.6126043},"began":0,"ends":138},{"id":8,"wakes":200,"errand":"hiding","from":{"x":1267.3593,"y":292.05078},"to":{"x":1267.3593,"y":292.05078},"facing":{"x":-0.26999015,"y":-0.9628631},"began":0,"ends":200},{"id":9,"wakes":80,"errand":{"seeking":121},"from":{"x":1429.9415,"y":833.9149},"to":{"x":1435.0408,"y":896.1731},"facing":{"x":0.081631444,"y":0.9966626},"began":103,"ends":113},{"id":10,"wakes":47,"errand":{"seeking":161},"from":{"x":331.55322,"y":56.316246},"to":{"x":399.24847,"y":80.02113},"facing":{"x":0.9438082,"y":0.33049387},"began":98,"ends":113},{"id":11,"wakes":172,"errand":"hiding","from":{"x":763.5198,"y":447.04352},"to":{"x":763.5198,"y":447.04352},"facing":{"x":-0.99364924,"y":-0.11252176},"began":0,"ends":172},{"id":60,"wakes":55,"errand":{"seeking":159},"from":{"x":1119.166,"y":205.75902},"to":{"x":1154.7328,"y":160.36826},"facing":{"x":0.6167767,"y":-0.78713816},"began":106,"ends":116},{"id":61,"wakes":114,"errand":"hiding","from":{"x":471.30988,"y":907.953},"to":{"x":471.30988,"y":907.953},"facing":{"x":0.9974822,"y":0.07091787},"began":0,"ends":114},{"id":62,"wakes":33,"errand":{"tasting":83},"from":{"x":71.0889,"y":641.6846},"to":{"x":71.0889,"y":641.6846},"facing":{"x":-0.5311394,"y":-0.84728456},"began":94,"ends":112},{"id":63,"wakes":126,"errand":"hiding","from":{"x":1485.8851,"y":1063.6775},"to":{"x":1485.8851,"y":1063.6775},"facing":{"x":-0.9961135,"y":0.08807903},"began":0,"ends":126},{"id":64,"wakes":174,"errand":"hiding","from":{"x":380.52054,"y":95.01749},"to":{"x":380.52054,"y":95.01749},"facing":{"x":-0.9257329,"y":-0.3781779},"began":0,"ends":174},{"id":65,"wakes":110,"errand":{"seeking":62},"from":{"x":766.9788,"y":20.924494},"to":{"x":741.0877,"y":38.472404},"facing":{"x":-0.82778853,"y":0.56104034},"began":110,"ends":115},{"id":66,"wakes":59,"errand":{"seeking":176},"from":{"x":1534.3287,"y":307.66705},"to":{"x":1593.3207,"y":332.17548},"facing":{"x":0.92347413,"y":0.38366076},"began":110,"ends":125},{"id":67,"wakes":9,"errand":{"whipping":[31,63]},"from":{"x":602.6203,"y":798.7698},"to":{"x":602.6203,"y":798.7698},"facing":{"x":0.94289017,"y":-0.33310363},"began":88,"ends":120},{"id":68,"wakes":23,"errand":{"tasting":187},"from":{"x":1546.0752,"y":890.542},"to":{"x":1546.0752,"y":890.542},"facing":{"x":0.8957187,"y":-0.44462126},"began":94,"ends":112},{"id":69,"wakes":163,"errand":"hiding","from":{"x":341.72342,"y":1091.2507},"to":{"x":341.72342,"y":1091.2507},"facing":{"x":-0.7582445,"y":0.6519703},"began":0,"ends":163},{"id":70,"wakes":75,"errand":{"tasting":143},"from":{"x":1522.353,"y":629.6135},"to":{"x":1522.353,"y":629.6135},"facing":{"x":-0.97961795,"y":-0.20087019},"began":108,"ends":126},{"id":71,"wakes":10,"errand":{"whipping":[2,60]},"from":{"x":908.64484,"y":695.18713},"to":{"x":908.64484,"y":695.18713},"facing":{"x":0.90736353,"y":0.42034683},"began":89,"ends":121},{"id":120,"wakes":183,"errand":"hiding","from":{"x":1130.0848,"y":451.36133},"to":{"x":1130.0848,"y":451.36133},"facing":{"x":0.63056415,"y":-0.7761371},"began":0,"ends":183},{"id":121,"wakes":129,"errand":"hiding","from":{"x":85.081985,"y":816.49805},"to":{"x":85.081985,"y":816.49805},"facing":{"x":-0.9666507,"y":-0.2560984},"began":0,"ends":129},{"id":122,"wakes":91,"errand":{"tasting":96},"from":{"x":1395.5183,"y":657.8738},"to":{"x":1395.5183,"y":657.8738},"facing":{"x":-0.6454015,"y":0.7638436},"began":101,"ends":119},{"id":123,"wakes":34,"errand":{"tasting":201},"from":{"x":130.93459,"y":951.7509},"to":{"x":130.93459,"y":951.7509},"facing":{"x":-0.93003076,"y":-0.36748162},"began":105,"ends":123},{"id":124,"wakes":166,"errand":"hiding","from":{"x":495.561,"y":240.74283},"to":{"x":495.561,"y":240.74283},"facing":{"x":0.68903863,"y":-0.7247246},"began":0,"ends":166},{"id":125,"wakes":27,"errand":{"tasting":201},"from":{"x":108.57363,"y":924.6229},"to":{"x":108.57363,"y":924.6229},"facing":{"x":0.18344413,"y":0.9830302},"began":103,"ends":121},{"id":126,"wakes":141,"errand":"hiding","from":{"x":1200.0897,"y":465.39984},"to":{"x":1200.0897,"y":465.39984},"facing":{"x":0.9999991,"y":0.001328008},"began":0,"ends":141},{"id":127,"wakes":79,"errand":{"seeking":52},"from":{"x":253.2567,"y":446.9258},"to":{"x":221.19373,"y":502.58444},"facing":{"x":-0.49916434,"y":0.8665074},"began":102,"ends":117},{"id":128,"wakes":174,"errand":"hiding","from":{"x":661.181,"y":362.452},"to":{"x":661.181,"y":362.452},"facing":{"x":0.123904064,"y":0.9922942},"began":0,"ends":174},{"id":129,"wakes":135,"errand":"hiding","from":{"x":935.12854,"y":1116.0277},"to":{"x":935.12854,"y":1116.0277},"facing":{"x":0.48356727,"y":-0.8753072},"began":0,"ends":135},{"id":130,"wakes":66,"errand":{"tasting":91},"from":{"x":1342.7805,"y":726.8966},"to":{"x":1342.7805,"y":726.8966},"facing":{"x":-0.12154044,"y":0.99258655},"began":99,"ends":117},{"id":131,"wakes":145,"errand":"hiding","from":{"x":1042.182,"y":474.3655},"to":{"x":1042.182,"y":474.3655},"facing":{"x":0.67726743,"y":-0.73573697},"began":0,"ends":145},{"id":180,"wakes":67,"errand":{"tasting":140},"from":{"x":1748.5581,"y":920.36835},"to":{"x":1748.5581,"y":920.36835},"facing":{"x":-0.97343904,"y":-0.22894657},"began":105,"ends":123},{"id":181,"wakes":11,"errand":{"whipping":[200,20]},"from":{"x":805.22296,"y":690.7322},"to":{"x":805.22296,"y":690.7322},"facing":{"x":0.9847346,"y":0.17406271},"began":99,"ends":131},{"id":182,"wakes":92,"errand":{"tasting":174},"from":{"x":514.02765,"y":1120.006},"to":{"x":514.02765,"y":1120.006},"facing":{"x":0.99986106,"y":-0.01666933},"began":97,"ends":115},{"id":183,"wakes":172,"errand":"hiding","from":{"x":1752.3854,"y":806.5412},"to":{"x":1752.3854,"y":806.5412},"facing":{"x":0.81194216,"y":-0.58373785},"began":0,"ends":172},{"id":184,"wakes":182,"errand":"hiding","from":{"x":1510.4232,"y":1084.4363},"to":{"x":1510.4232,"y":1084.4363},"facing":{"x":-0.77577835,"y":0.63100547},"began":0,"ends":182},{"id":185,"wakes":109,"errand":{"seeking":4},"from":{"x":745.26984,"y":732.6078},"to":{"x":736.66,"y":725.6765},"facing":{"x":-0.7789505,"y":-0.62708545},"began":109,"ends":114},{"id":186,"wakes":140,"errand":"hiding","from":{"x":880.3841,"y":323.89258},"to":{"x":880.3841,"y":323.89258},"facing":{"x":0.7397139,"y":0.6729215},"began":0,"ends":140},{"id":187,"wakes":170,"errand":"hiding","from":{"x":1048.5991,"y":796.0623},"to":{"x":1048.5991,"y":796.0623},"facing":{"x":0.7694446,"y":-0.63871354},"began":0,"ends":170},{"id":188,"wakes":150,"errand":"hiding","from":{"x":307.52676,"y":209.65216},"to":{"x":307.52676,"y":209.65216},"facing":{"x":0.93960696,"y":-0.34225532},"began":0,"ends":150},{"id":189,"wakes":195,"errand":"hiding","from":{"x":678.34216,"y":604.05865},"to":{"x":678.34216,"y":604.05865},"facing":{"x":0.97089654,"y":-0.23949929},"began":0,"ends":195},{"id":190,"wakes":18,"errand":{"whipping":[72,20]},"from":{"x":490.4826,"y":1009.9015},"to":{"x":490.4826,"y":1009.9015},"facing":{"x":-0.5204603,"y":0.8538859},"began":106,"ends":138},{"id":191,"wakes":149,"errand":"hiding","from":{"x":1331.9719,"y":797.24274},"to":{"x":1331.9719,"y":797.24274},"facing":{"x":0.99799335,"y":-0.06331891},"began":0,"ends":149},{"id":240,"wakes":24,"errand":"gone","from":{"x":585.6777,"y":482.31842},"to":{"x":524.2058,"y":439.35083},"facing":{"x":-0.81962454,"y":-0.572901},"began":79,"ends":94},{"id":241,"wakes":88,"errand":{"tasting":44},"from":{"x":1497.6017,"y":734.4981},"to":{"x":1497.6017,"y":734.4981},"facing":{"x":-0.98512125,"y":-0.1718608},"began":93,"ends":111},{"id":242,"wakes":205,"errand":"hiding","from":{"x":214.84073,"y":416.55463},"to":{"x":214.84073,"y":416.55463},"facing":{"x":0.3507464,"y":0.9364705},"began":0,"ends":205},{"id":243,"wakes":26,"errand":"gone","from":{"x":1101.8413,"y":332.30383},"to":{"x":1068.6589,"y":399.56403},"facing":{"x":-0.4424315,"y":0.8968023},"began":81,"ends":96},{"id":244,"wakes":195,"errand":"hiding","from":{"x":1813.8054,"y":286.33707},"to":{"x":1813.8054,"y":286.33707},"facing":{"x":-0.44783056,"y":-0.8941184},"began":0,"ends":195},{"id":245,"wakes":132,"errand":"hiding","from":{"x":29.00115,"y":857.8871},"to":{"x":29.00115,"y":857.8871},"facing":{"x":-0.7472938,"y":-0.6644938},"began":0,"ends":132},{"id":246,"wakes":64,"errand":{"whipping":[77,58]},"from":{"x":403.27344,"y":925.6432},"to":{"x":403.27344,"y":925.6432},"facing":{"x":0.8693323,"y":-0.4942281},"began":87,"ends":119},{"id":247,"wakes":194,"errand":"hiding","from":{"x":1041.8715,"y":777.3478},"to":{"x":1041.8715,"y":777.3478},"facing":{"x":0.42004535,"y":-0.9075031},"began":0,"ends":194},{"id":248,"wakes":129,"errand":"hiding","from":{"x":27.24979,"y":950.63525},"to":{"x":27.24979,"y":950.63525},"facing":{"x":-0.5194889,"y":0.8544772},"began":0,"ends":129},{"id":249,"wakes":164,"errand":"hiding","from":{"x":1585.6842,"y":323.46088},"to":{"x":1585.6842,"y":323.46088},"facing":{"x":-0.68215835,"y":0.73120445},"began":0,"ends":164},{"id":250,"wakes":45,"errand":"leaving","from":{"x":674.2685,"y":941.3757},"to":{"x":734.3349,"y":896.46436},"facing":{"x":0.80088544,"y":-0.5988176},"began":105,"ends":120},{"id":251,"wakes":68,"errand":{"whipping":[172,65]},"from":{"x":743.79895,"y":441.00848},"to":{"x":743.79895,"y":441.00848},"facing":{"x":0.27704266,"y":-0.9608576},"began":91,"ends":123}],"dragonflies":[],"history":[[12,12,12,12,12]],"adults":[400,400,400,400,400],"grown_by_last_dusk":[0,0,0,0,0],"luck":{"seed":17480536189711479585}},"since":1,"marks":[[[1,"dug"],1],[[1,"shaded"],1],[[1,"dropped_larva"],1],[[1,"called_rain"],1]]},"fraction":0,"is_paused":true}