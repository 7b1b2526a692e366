// The clauses that bills are drafted from, and what the laws mean to a petition.
import json { Json }
import ./procedure

pub type Topic = transport | schools | energy | housing | health | farming | policing | taxes
pub Topic is Json

// Each topic has two opposed clauses, which districts petition for, and a compromise between them.
pub type Side = one | compromise | other

pub table Clause   | topic: Topic | side: Side  | text: Str {
  free_buses       | :transport   | :one        | "Buses shall be free, and fuel taxed to pay for them."
  park_and_ride    | :transport   | :compromise | "Each town shall have a car park with a shuttle."
  new_motorway     | :transport   | :other      | "A motorway shall be built with the bus budget."
  no_homework      | :schools     | :one        | "No school shall set homework."
  homework_clubs   | :schools     | :compromise | "Homework shall be done at school, with help."
  yearly_exams     | :schools     | :other      | "Every pupil shall sit a national exam each year."
  wind_farms       | :energy      | :one        | "Wind farms shall be built along the coast."
  home_insulation  | :energy      | :compromise | "Every loft shall be insulated at public expense."
  reopen_mines     | :energy      | :other      | "The northern coal mines shall be reopened."
  new_towns        | :housing     | :one        | "Three new towns shall be built on farmland."
  flats_over_shops | :housing     | :compromise | "Empty rooms over shops shall become flats."
  green_belt       | :housing     | :other      | "No house shall be built on open country."
  village_clinics  | :health      | :one        | "Every village shall have its own clinic."
  mobile_doctors   | :health      | :compromise | "Doctors shall tour the villages each week."
  super_hospital   | :health      | :other      | "Small clinics shall merge into one great hospital."
  return_wolves    | :farming     | :one        | "The uplands shall go wild, and wolves return."
  hedgerow_grants  | :farming     | :compromise | "Farmers shall be paid to plant hedges."
  sheep_subsidy    | :farming     | :other      | "The uplands shall be kept for sheep, with a subsidy."
  youth_clubs      | :policing    | :one        | "A tenth of the police budget shall go to youth clubs."
  street_lights    | :policing    | :compromise | "Every street shall be lit until dawn."
  night_curfew     | :policing    | :other      | "Children shall be indoors by nine."
  mansion_tax      | :taxes       | :one        | "Mansions shall be taxed to raise pensions."
  close_loopholes  | :taxes       | :compromise | "Tax rates shall stay, and loopholes close."
  income_tax_cut   | :taxes       | :other      | "Income tax shall fall, and pensions be frozen."
}

pub Clause is Json

pub fn has_distinct_topics(clauses: [Clause]) -> Bool {
  every i in 0..clauses.size {
    every j in 0..i { clauses[j].topic != clauses[i].topic }
  }
}

// Returns the laws once `bill` has passed. Each clause repeals the old law on its topic.
pub fn enact(laws: [Clause], bill: [Clause]) -> List<Clause> {
  claim result == procedure.enacted(laws, bill)
  claim every clause in bill { result.has(clause) }
  claim every law in result { laws.has(law) or bill.has(law) }

  var enacted = laws.filter(law => not bill.any(clause => clause.topic == law.topic))
  enacted.extend(bill)
  enacted
}

pub type Strength = Int where 1 <= it <= 5
pub data Petition { clause: Clause, strength: Strength }

// `worth` is how a district feels about that answer, for each point of its petition's strength.
pub table Answer | worth: Int {
  granted        | 3
  compromised    | 1
  ignored        | -1
  defied         | -3
}

pub Answer is Json

pub fn Petition.answer(self, laws: [Clause]) -> Answer {
  claim result.worth == procedure.worth(self, laws)

  law = laws.first_where(law => law.topic == @clause.topic) else return :ignored
  if law == @clause { :granted } else if law.side is :compromise { :compromised } else { :defied }
}

// How pleased a district that sent these petitions is with these laws. Below 0, it's unhappy.
pub fn mood(petitions: [Petition], laws: [Clause]) -> Int {
  claim result == procedure.mood(petitions, laws)

  petitions.sum(petition => petition.strength * petition.answer(laws).worth)
}

// A district expects its government to manage a compromise on each petition, at least.
pub fn expected_mood(petitions: [Petition]) -> Int {
  petitions.sum(petition => petition.strength * Answer.compromised.worth)
}
