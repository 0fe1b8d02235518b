Clip Name,I (LUFS),Max TP,LRA,Category,source,year,live
evening-news,-23.5,-1.0,6.2,news,studio-2,2027,true
symphony-no-5,-23.1,-2.4,21.7,music,concert-hall,2026,false
cup-final,-21.8,-0.3,11.0,sport,stadium,2027,true
