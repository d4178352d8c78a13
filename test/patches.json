{"cell_size": 6, "rate_count": 3, "excluded": [],
 "products": [{"name": "urea", "max_rate": 200, "rate_step": 10}],
 "zones": [
   {"rates": {"urea": 100}, "outline": [[-0.036564,0.034743],[1.866377,0.755507],[-2.840456,11.814949],[-4.664841,11.068872]]},
   {"rates": {"urea": 105}, "outline": [[1.799386,0.732835],[3.713577,1.553277],[-0.973772,12.550211],[-2.845461,11.842154]]},
   {"rates": {"urea": 110}, "outline": [[3.652876,1.604527],[5.560143,2.293059],[0.792545,13.384141],[-0.956085,12.58812]]},
   {"rates": {"urea": 115}, "outline": [[5.49166,2.332212],[7.312904,3.092169],[2.673789,14.159581],[0.813308,13.353087]]},
   {"rates": {"urea": 120}, "outline": [[7.331878,3.11596],[9.178978,3.852149],[4.553758,14.945645],[2.694229,14.128591]]},
   {"rates": {"urea": 125}, "outline": [[9.249254,3.935995],[11.002089,4.66327],[6.382148,15.741119],[4.563644,14.932211]]},
   {"rates": {"urea": 130}, "outline": [[11.073004,4.697031],[12.860337,5.468758],[8.238248,16.53462],[6.360528,15.7289]]},
   {"rates": {"urea": 135}, "outline": [[12.833453,5.434274],[14.74974,6.231431],[10.007301,17.28488],[8.220304,16.517449]]},
   {"rates": {"urea": 140}, "outline": [[14.70747,6.233896],[16.560843,7.047844],[11.882094,18.049326],[10.038969,17.232957]]},
   {"rates": {"urea": 145}, "outline": [[16.514349,7.040338],[18.448319,7.809318],[13.70936,18.807035],[11.880224,18.108208]]},
   {"rates": {"urea": 150}, "outline": [[18.427052,7.803962],[20.276029,8.553218],[15.561377,19.665247],[13.727779,18.835913]]},
   {"rates": {"urea": 155}, "outline": [[20.216928,8.5848],[22.125712,9.310571],[17.428366,20.432049],[15.598618,19.64405]]},
   {"rates": {"urea": 130}, "outline": [[-4.649086,11.041868],[-2.833864,11.812609],[-7.564388,22.897001],[-9.353,22.049984]]},
   {"rates": {"urea": 135}, "outline": [[-2.839528,11.818493],[-1.014321,12.584608],[-5.676152,23.652349],[-7.508755,22.855815]]},
   {"rates": {"urea": 140}, "outline": [[-1.047203,12.572961],[0.807721,13.388446],[-3.803899,24.449844],[-5.65029,23.671644]]},
   {"rates": {"urea": 145}, "outline": [[0.815529,13.414174],[2.697311,14.118323],[-2.048331,25.151456],[-3.814441,24.394956]]},
   {"rates": {"urea": 150}, "outline": [[2.640949,14.17248],[4.504442,14.896952],[-0.194037,25.982738],[-2.033186,25.177291]]},
   {"rates": {"urea": 155}, "outline": [[4.541159,14.93547],[6.3422,15.717377],[1.632363,26.748656],[-0.167908,25.948804]]},
   {"rates": {"urea": 160}, "outline": [[6.320876,15.759982],[8.201012,16.470909],[3.530565,27.571704],[1.632082,26.711786]]},
   {"rates": {"urea": 165}, "outline": [[8.164646,16.521884],[10.006023,17.300461],[5.377818,28.32447],[3.49206,27.587559]]},
   {"rates": {"urea": 170}, "outline": [[10.069781,17.28166],[11.85232,18.074851],[7.18949,29.107585],[5.342125,28.333095]]},
   {"rates": {"urea": 175}, "outline": [[11.835879,18.039861],[13.76679,18.877553],[9.020639,29.915851],[7.181036,29.143929]]},
   {"rates": {"urea": 180}, "outline": [[13.744384,18.831617],[15.535236,19.570848],[10.917872,30.613792],[9.071941,29.92622]]},
   {"rates": {"urea": 185}, "outline": [[15.567028,19.587152],[17.436778,20.447378],[12.740402,31.440887],[10.867797,30.644693]]}]}
