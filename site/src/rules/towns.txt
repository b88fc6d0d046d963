Adelaide, Australia|-34.93|138.60|Australia/Adelaide
Albany, NY|42.65|-73.76|America/New_York
Albuquerque, NM|35.08|-106.65|America/Denver
Allentown, PA|40.61|-75.49|America/New_York
Anchorage, AK|61.22|-149.90|America/Anchorage
Asheville, NC|35.60|-82.55|America/New_York
Atlanta, GA|33.75|-84.39|America/New_York
Auckland, New Zealand|-36.85|174.76|Pacific/Auckland
Austin, TX|30.27|-97.74|America/Chicago
Baltimore, MD|39.29|-76.61|America/New_York
Bangor, ME|44.80|-68.77|America/New_York
Belfast, UK|54.60|-5.93|Europe/London
Billings, MT|45.78|-108.50|America/Denver
Birmingham, AL|33.52|-86.80|America/Chicago
Birmingham, UK|52.49|-1.89|Europe/London
Boise, ID|43.62|-116.20|America/Boise
Boston, MA|42.36|-71.06|America/New_York
Brisbane, Australia|-27.47|153.03|Australia/Brisbane
Buffalo, NY|42.89|-78.88|America/New_York
Burlington, VT|44.48|-73.21|America/New_York
Calgary, Canada|51.05|-114.07|America/Edmonton
Canberra, Australia|-35.28|149.13|Australia/Sydney
Cardiff, UK|51.48|-3.18|Europe/London
Charleston, SC|32.78|-79.93|America/New_York
Charleston, WV|38.35|-81.63|America/New_York
Charlotte, NC|35.23|-80.84|America/New_York
Cheyenne, WY|41.14|-104.82|America/Denver
Chicago, IL|41.88|-87.63|America/Chicago
Christchurch, New Zealand|-43.53|172.64|Pacific/Auckland
Cincinnati, OH|39.10|-84.51|America/New_York
Cleveland, OH|41.50|-81.69|America/New_York
Columbia, SC|34.00|-81.03|America/New_York
Columbus, OH|39.96|-83.00|America/New_York
Cork, Ireland|51.90|-8.47|Europe/Dublin
Dallas, TX|32.78|-96.80|America/Chicago
Darwin, Australia|-12.46|130.84|Australia/Darwin
Denver, CO|39.74|-104.99|America/Denver
Des Moines, IA|41.59|-93.62|America/Chicago
Detroit, MI|42.33|-83.05|America/Detroit
Dublin, Ireland|53.35|-6.26|Europe/Dublin
Duluth, MN|46.79|-92.10|America/Chicago
Edinburgh, UK|55.95|-3.19|Europe/London
Edmonton, Canada|53.55|-113.49|America/Edmonton
El Paso, TX|31.76|-106.49|America/Denver
Eugene, OR|44.05|-123.09|America/Los_Angeles
Fairbanks, AK|64.84|-147.72|America/Anchorage
Fargo, ND|46.88|-96.79|America/Chicago
Fort Wayne, IN|41.08|-85.14|America/Indiana/Indianapolis
Fresno, CA|36.74|-119.79|America/Los_Angeles
Glasgow, UK|55.86|-4.25|Europe/London
Grand Rapids, MI|42.96|-85.67|America/Detroit
Halifax, Canada|44.65|-63.58|America/Halifax
Hartford, CT|41.76|-72.67|America/New_York
Hobart, Australia|-42.88|147.33|Australia/Hobart
Honolulu, HI|21.31|-157.86|Pacific/Honolulu
Houston, TX|29.76|-95.37|America/Chicago
Indianapolis, IN|39.77|-86.16|America/Indiana/Indianapolis
Jackson, MS|32.30|-90.18|America/Chicago
Jacksonville, FL|30.33|-81.66|America/New_York
Kansas City, MO|39.10|-94.58|America/Chicago
Knoxville, TN|35.96|-83.92|America/New_York
Las Vegas, NV|36.17|-115.14|America/Los_Angeles
Lexington, KY|38.04|-84.50|America/New_York
Little Rock, AR|34.75|-92.29|America/Chicago
London, UK|51.51|-0.13|Europe/London
Los Angeles, CA|34.05|-118.24|America/Los_Angeles
Louisville, KY|38.25|-85.76|America/New_York
Lubbock, TX|33.58|-101.86|America/Chicago
Madison, WI|43.07|-89.40|America/Chicago
Manchester, NH|42.99|-71.46|America/New_York
Manchester, UK|53.48|-2.24|Europe/London
Melbourne, Australia|-37.81|144.96|Australia/Melbourne
Memphis, TN|35.15|-90.05|America/Chicago
Miami, FL|25.76|-80.19|America/New_York
Milwaukee, WI|43.04|-87.91|America/Chicago
Minneapolis, MN|44.98|-93.27|America/Chicago
Missoula, MT|46.87|-113.99|America/Denver
Mobile, AL|30.69|-88.04|America/Chicago
Montréal, Canada|45.50|-73.57|America/Toronto
Nashville, TN|36.16|-86.78|America/Chicago
New Orleans, LA|29.95|-90.07|America/Chicago
New York, NY|40.71|-74.01|America/New_York
Newark, NJ|40.74|-74.17|America/New_York
Norfolk, VA|36.85|-76.29|America/New_York
Oklahoma City, OK|35.47|-97.52|America/Chicago
Omaha, NE|41.26|-95.93|America/Chicago
Orlando, FL|28.54|-81.38|America/New_York
Ottawa, Canada|45.42|-75.70|America/Toronto
Perth, Australia|-31.95|115.86|Australia/Perth
Philadelphia, PA|39.95|-75.17|America/New_York
Phoenix, AZ|33.45|-112.07|America/Phoenix
Pittsburgh, PA|40.44|-80.00|America/New_York
Portland, ME|43.66|-70.26|America/New_York
Portland, OR|45.52|-122.68|America/Los_Angeles
Providence, RI|41.82|-71.41|America/New_York
Raleigh, NC|35.78|-78.64|America/New_York
Rapid City, SD|44.08|-103.23|America/Denver
Reno, NV|39.53|-119.81|America/Los_Angeles
Richmond, VA|37.54|-77.44|America/New_York
Rochester, NY|43.16|-77.61|America/New_York
Sacramento, CA|38.58|-121.49|America/Los_Angeles
Salt Lake City, UT|40.76|-111.89|America/Denver
San Antonio, TX|29.42|-98.49|America/Chicago
San Diego, CA|32.72|-117.16|America/Los_Angeles
San Francisco, CA|37.77|-122.42|America/Los_Angeles
San Jose, CA|37.34|-121.89|America/Los_Angeles
San Juan, PR|18.47|-66.11|America/Puerto_Rico
Savannah, GA|32.08|-81.09|America/New_York
Seattle, WA|47.61|-122.33|America/Los_Angeles
Sioux Falls, SD|43.55|-96.73|America/Chicago
Spokane, WA|47.66|-117.43|America/Los_Angeles
Springfield, IL|39.78|-89.65|America/Chicago
St. Louis, MO|38.63|-90.20|America/Chicago
Sydney, Australia|-33.87|151.21|Australia/Sydney
Tallahassee, FL|30.44|-84.28|America/New_York
Tampa, FL|27.95|-82.46|America/New_York
Toronto, Canada|43.65|-79.38|America/Toronto
Tucson, AZ|32.22|-110.97|America/Phoenix
Tulsa, OK|36.15|-95.99|America/Chicago
Vancouver, Canada|49.28|-123.12|America/Vancouver
Washington, DC|38.91|-77.04|America/New_York
Wellington, New Zealand|-41.29|174.78|Pacific/Auckland
Wichita, KS|37.69|-97.34|America/Chicago
Wilmington, DE|39.74|-75.55|America/New_York
Winnipeg, Canada|49.90|-97.14|America/Winnipeg
