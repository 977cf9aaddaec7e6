// The words that a vehicle is known by. All are in lower case.
import ./vocabulary

pub fn is_kind(word: Str) -> Bool {
  vocabulary.topic_of(word) is some(:vehicle) or kinds.has(word)
}

// A common make or model.
pub fn is_make(word: Str) -> Bool { makes.has(word) or is_first_name(word) }

// These makes and models are also people's first names.
pub fn is_first_name(word: Str) -> Bool { first_names.has(word) }

// These can stand beside a make or a kind, and name nothing by themselves.
pub fn is_description(word: Str) -> Bool {
  descriptions.has(word) or vocabulary.is_common_colour(word)
}

fn set_of(text: Str) -> Set<Text> { Set.of(text.words().map(word => "{word}")) }

const kinds: Set<Text> = set_of("""
  lorries trucks motorbikes motorcycles bike bikes moped scooter quad minibus bus coach taxi cab
  pickup pick-up tipper flatbed luton hgv lgv suv mpv 4x4 jeep estate saloon hatchback convertible
  camper campervan motorhome caravan horsebox trailer tractor forklift wagon make model
  """)

const makes: Set<Text> = set_of("""
  abarth alfa audi bmw byd chevrolet chrysler citroen citroën cupra dacia daf daihatsu dodge ds
  ducati ferrari fiat ford fuso harley-davidson hino honda hyundai isuzu iveco jaguar jcb kawasaki
  lamborghini land landrover ldv levc lexus lotus maserati maxus mazda merc mercedes-benz mg mini
  mitsubishi nissan opel peugeot piaggio polestar porsche range renault rolls rolls-royce rover saab
  scania seat skoda škoda smart ssangyong subaru suzuki tesla toyota triumph vauxhall vespa
  volkswagen volvo vw yamaha
  actros amarok astra atego auris avensis aygo berlingo boxer caddy canter captur ceed citan civic
  combo connect corolla corsa crafter custom d-max daily defender discovery dispatch doblo ducato
  duster ecosport evoque expert fabia fiesta fiorino focus freelander galaxy golf hiace hilux ibiza
  insignia jazz juke kangoo kodiaq kuga leaf master micra mokka mondeo movano navara niro octavia
  outlander panda passat picanto polo primastar prius proace puma punto qashqai ranger relay sandero
  scudo sharan shogun sportage sprinter superb tiguan touran tourneo trafic transit transporter
  tucson vivaro x-trail yaris zafira
  """)

const first_names: Set<Text> = set_of("""
  aston bentley clio harley kia leon megane mercedes vito zoe
  """)

const descriptions: Set<Text> = set_of("""
  orange brown old older newer other another second third extra spare replacement temporary company
  work works hired leased electric diesel petrol small big large same one ones two three all both
  stolen scrapped damaged back straight away completely permanently temporarily
  """)
