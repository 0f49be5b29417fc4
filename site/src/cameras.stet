// Recorded sizes that are often met.
import ./geometry { Raster, Side }

pub table Camera | label: Str                 | width: Side | height: Side {
  alexa_35       | "ALEXA 35, open gate"      | 4608        | 3164
  alexa_lf       | "ALEXA Mini LF, open gate" | 4448        | 3096
  alexa_mini     | "ALEXA Mini, 2.8K 4:3"     | 2880        | 2160
  venice         | "VENICE, 6K 3:2"           | 6048        | 4032
  venice_2       | "VENICE 2, 8.6K 3:2"       | 8640        | 5760
  v_raptor       | "V-RAPTOR, 8K 17:9"        | 8192        | 4320
  ursa_cine      | "URSA Cine, 12K open gate" | 12288       | 8040
  dci_4k         | "DCI 4K"                   | 4096        | 2160
  uhd            | "UHD"                      | 3840        | 2160
}

pub fn Camera.recorded(self) -> Raster { Raster { width: @width, height: @height } }

pub fn camera_for(recorded: Raster) -> Camera? {
  Camera.all.first_where(camera => camera.recorded() == recorded)
}
