import ../state/editor
import ./bill_form { BillForm }
import ./house_form { HouseForm }
import ./person_form { NewcomerForm, PersonForm }
import ./room_form { RoomForm }
import ./stay_form { RoomChangeForm, StayForm }

pub view OpenForm() {
  form = editor.form else return

  match form {
    :stay(draft) => <StayForm key={draft.id} draft={draft}/>
    :room_change(tenancy) => <RoomChangeForm tenancy={tenancy}/>
    :bill(draft) => <BillForm key={draft.id} draft={draft}/>
    :newcomer => <NewcomerForm/>
    :person(person) => <PersonForm key={person.id} person={person}/>
    :room(room) => <RoomForm key={room.id} room={room}/>
    :details => <HouseForm is_new={false}/>
    :new_house => <HouseForm is_new={true}/>
  }
}
