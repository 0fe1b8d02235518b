program,integrated_loudness,true_peak,loudness_range,delivery,genre,seconds,source,year
evening-news,-23.5,-1.0,6.2,broadcast,news,1800,studio-2,2027
trailer,-16.0,-2.0,0.5,streaming,advert,30,studio-1,2027
harbor-web,-18.0,-6.0,9.1,streaming,drama,3000,archive/reel-114,1974
harbor-us,-27.0,-6.0,9.1,us,drama,3000,archive/reel-114,1974
unlabeled,-23.0,-2.0,7.4,,drama,2700,studio-2,2027
