program,integrated_loudness,true_peak,loudness_range,genre,source,year,live
evening-news,-23.5,-1.0,6.2,news,studio-2,2027,true
symphony-no-5,-23.1,-2.4,21.7,music,concert-hall,2026,false
harbor-story,-25.2,-6.0,9.1,drama,archive/reel-114,1974,false
cup-final,-21.8,-0.3,11.0,sport,stadium,2027,true
lost-episode,-26.0,-5.5,7.4,drama,,1968,false
