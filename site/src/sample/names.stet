// Invents customers' names.
import random { Rng }
import ../rules/market { Destination }

table given_names(home: Destination) -> Str {
  :mexico or :guatemala or :el_salvador => "Ana Carlos Diego Elena Inés Jorge Lucía Luis Marta Rosa Saúl"
  :philippines                          => "Arnel Benjie Corazon Divina Jomar Liza Marites Rodel"
  :india                                => "Anjali Arjun Deepa Farhan Kavya Meera Rohan Vikram"
  :vietnam                              => "Anh Bao Hanh Khoa Lan Minh Thuy Tuan"
  :nigeria                              => "Amaka Bola Chidi Emeka Funke Ifeoma Segun Zainab"
  :kenya                                => "Achieng Baraka Faith Juma Kevin Makena Njeri Wanjiru"
}

table family_names(home: Destination) -> Str {
  :mexico      => "Aguilar Cruz Delgado Ibarra Mendoza Ortega Salazar Vargas Zamora"
  :guatemala   => "Barrios Cifuentes Estrada Ixcoy Morales Tzul"
  :el_salvador => "Alas Bonilla Guardado Menjívar Portillo Rivas"
  :philippines => "Abad Bautista Dizon Manalo Ocampo Pascual Villanueva"
  :india       => "Desai Gill Iyer Menon Nair Rao Shah"
  :vietnam     => "Bui Dang Hoang Le Pham Vu"
  :nigeria     => "Adeyemi Balogun Bello Eze Nwosu Okafor"
  :kenya       => "Chebet Kamau Mutua Odhiambo Omondi Wafula"
}

// Returns this many names, all different.
pub fn invent_names(edit rng: Rng, home: Destination, count: Size) -> List<Text> {
  var names = List<Text>()
  for given in given_names(home).split(' ') {
    for family in family_names(home).split(' ') { names.push("{given} {family}") }
  }

  rng.sample(names, count)
}
